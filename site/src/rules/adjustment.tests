import ./curve { Point }
import ./fixtures { line, rgb, stretch }

test "untouched curves give tables that change nothing" {
  expect Adjustment {}.table(each(Channel.all)).outputs == List.filled_by(256, level => u8(level))
}

test "each channel goes through its own curve, and then the master" {
  adjustment = Adjustment {
    master: line(Point(0, 10), Point(245, 255)),
    red: stretch(0, 85),
    blue: stretch(0, 51),
  }

  expect look_up(adjustment.tables(), rgb(20, 21, 22)) == rgb(3 * 20 + 10, 21 + 10, 5 * 22 + 10)
}
