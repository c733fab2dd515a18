// The lookup tables, to read, copy or download.
import browser
import icons { Icon }
import extra/data_table
import widgets/dialog
import widgets/toasts
import ../rules/lookup_files
import ../state/darkroom
import ../state/work

const columns = [
  level_column("input", "Input", "ink-master"),
  level_column("red", "Red", "ink-red"),
  level_column("green", "Green", "ink-green"),
  level_column("blue", "Blue", "ink-blue"),
]

fn level_column(field: Str, label: Str, ink: HtmlName) -> data_table.Column {
  data_table.column(field, label, sortable: false, width: 60, numeric: true, cell_class: ink)
}

pub view TablesSheet(on.close) {
  live rows = lookup_files.rows(darkroom.tables)
  live table = data_table.table(@rows, row => "{row.input}", columns, is_paged: false)

  <dialog.Sheet side={:right} aria-label="Your lookup tables" on.close={on.close()}>
    <div class="sheet-body">
      <header class="row">
        <h2>"Your lookup tables"</h2>
        <button class="ghost icon end" aria-label="Close" on.click={on.close()}>
          <Icon name={icons.x}/>
        </button>
      </header>
      <p class="muted">
        "This is all that your curves do. Each input level goes through its color's curve and then "
        "the master, is faded to your Strength of {work.shown.strength}%, and comes out as one "
        "whole number."
      </p>
      <div class="row">
        <button class="primary" on.click={download("csv", lookup_files.csv(darkroom.tables))}>
          "Save CSV"
        </button>
        <button
          on.click={download("cube", lookup_files.cube(darkroom.tables, work.chosen_scene.title))}
        >
          "Save .cube"
        </button>
        <button on.click={copy_csv()}>"Copy CSV"</button>
      </div>
      <data_table.Table table={@table} label="Output levels" cards={false} class="levels"/>
    </div>
  </dialog.Sheet>
}

fn download(extension: Str, contents: Text) {
  Files.download(File([contents], "{work.chosen_scene.name}-curves.{extension}"))
}

action copy_csv() {
  skip if running

  if await Clipboard.write(lookup_files.csv(darkroom.tables)) {
    toasts.show("Copied.", kind: :success)
  } else {
    toasts.show("This browser wouldn't copy it. Save the CSV instead.", kind: :error)
  }
}
