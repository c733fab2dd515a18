// The lookup tables as rows, and as files to take away.
import fields
import ./adjustment { Tables }
import ./color { Level, level_count }

pub data Row { input: Int, red: Int, green: Int, blue: Int }
pub Row is fields.Fields

pub fn rows(tables: Tables) -> List<Row> {
  // Every input level has exactly one row, which has that level's outputs.
  claim result.size == 256
  claim every level: Level {
    result[level].input == level
      and result[level].red == tables.red.outputs[level]
      and result[level].green == tables.green.outputs[level]
      and result[level].blue == tables.blue.outputs[level]
  }

  claim never panics

  List.filled_by(level_count, input => Row {
    input,
    red: tables.red.outputs[input],
    green: tables.green.outputs[input],
    blue: tables.blue.outputs[input],
  })
}

pub fn csv(tables: Tables) -> Text {
  lines = rows(tables).map(row => "{row.input},{row.red},{row.green},{row.blue}\n")
  "input,red,green,blue\n" + lines.join("")
}

// Adobe's one-dimensional Cube format, which writes each level as a share of 255.
pub fn cube(tables: Tables, title: Str) -> Text {
  lines = rows(tables).map(row => "{share(row.red)} {share(row.green)} {share(row.blue)}\n")
  "TITLE \"{title}\"\nLUT_1D_SIZE {level_count}\n" + lines.join("")
}

fn share(level: Int) -> Text { (F64(level) / 255.0).to_fixed(6) }
