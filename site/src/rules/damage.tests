import ./adjustment { Adjustment }
import ./curve { Curve, Point }
import ./samples { grays, line, rgb, row_of, stretch }

fn marks_after(scene: Picture, master: Curve) -> Marks {
  mark(scene, scene.adjusted(Adjustment { master }.tables()))
}

fn Marks.listed(self, kind: Damage) -> List<Bool> {
  List.filled_by(@bits.size, index => @has(kind, index))
}

test "only what the adjustment clipped is marked" {
  marks = marks_after(grays([0, 1, 10, 11, 94, 95, 254, 255]), stretch(10, 95))
  expect marks.listed(:shadows) == [false, true, true, false, false, false, false, false]
  expect marks.listed(:highlights) == [false, false, false, false, false, true, true, false]
}

test "one channel is enough, and a pixel can be clipped at both ends" {
  marks = marks_after(row_of([rgb(255, 50, 50), rgb(255, 99, 50), rgb(99, 50, 5)]), stretch(10, 95))
  expect marks.listed(:highlights) == [false, true, true]
  expect marks.listed(:shadows) == [false, false, true]
}

test "a negative swaps black and white, and clips nothing" {
  marks = marks_after(grays([0, 1, 254, 255]), line(Point(0, 255), Point(255, 0)))
  expect not marks.listed(each(Damage.all)).has(true)
}

test "a smooth step that's tripled is banding, but a real edge isn't" {
  expect marks_after(grays([20, 20, 21, 23, 60]), stretch(10, 95)).listed(:banding)
    == [false, true, false, false, false]
  expect not marks_after(grays([20, 21]), line(Point(0, 0), Point(100, 200)))
    .listed(:banding)
    .has(true)
}

test "banding looks down a column, and doesn't wrap round the end of a row" {
  levels: List<Level> = [20, 50, 51, 80, 52, 30]
  scene = Picture.painted(2, 3, (x, y) => rgb(40, 40, levels[2 * y + x]))
  expect marks_after(scene, stretch(10, 95)).listed(:banding)
    == [false, false, true, false, false, false]
}
