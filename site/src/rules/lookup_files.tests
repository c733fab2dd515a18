import ./adjustment { Adjustment }
import ./color { Channel }
import ./curve { Point }
import ./fixtures { curve_from }

test "both files read back as the same tables" (red: List<Point>, blue: List<Point>) {
  tables = Adjustment { red: curve_from(red), blue: curve_from(blue) }.tables()
  (csv_text, cube_text) = (csv(tables), cube(tables, "Test"))
  for column, channel in Channel.all {
    outputs = tables.get(channel).outputs.map(level => some(Int(level)))
    expect csv_text.lines()[1..].map(line => line.split(',').list()[column + 1].to_int()) == outputs
    expect cube_text.lines()[2..].map(line => level_of(line.words().list()[column])) == outputs
  }
}

fn level_of(written: Str) -> Int? { ((try written.to_float()) * 255.0).round().to_int() }
