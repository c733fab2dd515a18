import ./curve { Point }
import ./fixtures { curve_from, line, rgb, stretch }

test "untouched curves give tables that change nothing" {
  expect Adjustment {}.table(each(Channel.all)).outputs == List.filled_by(256, level => u8(level))
}

test "each channel goes through its own curve, and then the master" {
  adjustment = Adjustment {
    master: line(Point(0, 10), Point(245, 255)),
    red: stretch(0, 85),
    blue: stretch(0, 51),
  }

  expect look_up(adjustment.tables(), rgb(20, 21, 22)) == rgb(3 * 20 + 10, 21 + 10, 5 * 22 + 10)
}

test "half Strength takes each level half of the way" {
  outputs = Adjustment { master: stretch(51, 204), strength: 50 }.table(each(Channel.all)).outputs
  expect [1, 51, 102, 153, 204, 254].map(level => outputs[level]) == [1, 26, 94, 161, 229, 254]
}

test "at Strength 0 every level gives itself" (master: List<Point>, red: List<Point>) {
  adjustment = Adjustment { master: curve_from(master), red: curve_from(red), strength: 0 }
  expect adjustment.tables() == Adjustment {}.tables()
}

// If each curve were faded, red would be flattened like the others.
test "Strength fades the whole adjustment once, after the master" {
  inverted = line(Point(0, 255), Point(255, 0))
  tables = Adjustment { master: inverted, red: inverted, strength: 50 }.tables()
  expect tables.red.outputs == List.filled_by(256, level => u8(level))
  expect tables.green.outputs == List.filled(128, u8(127)) + List.filled(128, u8(128))
  expect tables.blue == tables.green
}
