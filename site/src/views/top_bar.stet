// The page's title and the commands that act on the whole adjustment.
import icons { Icon }
import ../rules/adjustment { Adjustment }
import ../state/work
import ./tables_sheet { TablesSheet }

pub view TopBar() {
  var shows_tables = false

  <header>
    <h1><Icon name={icons.spline}/>"Photo Tone Curves"</h1>
    <div class="row">
      <button
        class="ghost icon small"
        aria-label="Undo"
        data-tip="Undo"
        disabled={not work.can_undo}
        on.click={work.undo_step()}
      >
        <Icon name={icons.undo_2}/>
      </button>
      <button
        class="ghost icon small"
        aria-label="Redo"
        data-tip="Redo"
        disabled={not work.can_redo}
        on.click={work.redo_step()}
      >
        <Icon name={icons.redo_2}/>
      </button>
      <button
        class="ghost small"
        disabled={work.shown == Adjustment {}}
        on.click={work.settle(Adjustment {})}
      >
        <Icon name={icons.rotate_ccw}/>
        "Start over"
      </button>
      <button class="primary small end" on.click={@shows_tables = true}>
        <Icon name={icons.download}/>
        "Lookup tables"
      </button>
    </div>
  </header>
  if @shows_tables { <TablesSheet on.close={@shows_tables = false}/> }
}
