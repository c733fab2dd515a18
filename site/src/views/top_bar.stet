// The page's title and the commands that act on the whole adjustment.
import icons { Icon }
import ../rules/adjustment { Adjustment }
import ../state/editing
import ./tables_sheet { TablesSheet }

pub view TopBar() {
  var shows_tables = false

  <header>
    <h1><Icon name={icons.spline}/>"Photo Tone Curves"</h1>
    <div class="row">
      <button
        class="ghost icon small"
        aria-label="Undo"
        data-tip="Undo"
        disabled={not editing.can_undo}
        on.click={editing.undo_step()}
      >
        <Icon name={icons.undo_2}/>
      </button>
      <button
        class="ghost icon small"
        aria-label="Redo"
        data-tip="Redo"
        disabled={not editing.can_redo}
        on.click={editing.redo_step()}
      >
        <Icon name={icons.redo_2}/>
      </button>
      <button
        class="ghost small"
        disabled={editing.shown == Adjustment {}}
        on.click={editing.settle(Adjustment {})}
      >
        <Icon name={icons.rotate_ccw}/>
        "Start over"
      </button>
      <button class="primary small end" on.click={@shows_tables = true}>
        <Icon name={icons.download}/>
        "Lookup tables"
      </button>
    </div>
  </header>
  if @shows_tables { <TablesSheet on.close={@shows_tables = false}/> }
}
