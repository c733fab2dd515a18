import ./adjustment { Adjustment }
import ./curve { Curve, Point }
import ./fixtures { grays, line, rgb, row_of, stretch }

fn marks_after(scene: Picture, master: Curve) -> Marks {
  tables = Adjustment { master }.tables()
  mark(scene, tables, scene.adjusted(tables))
}

fn Marks.listed(self, kind: Damage) -> List<Bool> {
  List.filled_by(@bits.size, index => @has(kind, index))
}

test "only what the adjustment clipped is marked" {
  marks = marks_after(grays([0, 1, 10, 11, 94, 95, 254, 255]), stretch(10, 95))
  expect marks.listed(:shadows) == [false, true, true, false, false, false, false, false]
  expect marks.listed(:highlights) == [false, false, false, false, false, true, true, false]
}

test "one channel is enough, and a pixel can be clipped at both ends" {
  marks = marks_after(row_of([rgb(255, 50, 50), rgb(255, 99, 50), rgb(99, 50, 5)]), stretch(10, 95))
  expect marks.listed(:highlights) == [false, true, true]
  expect marks.listed(:shadows) == [false, false, true]
}

test "a negative swaps black and white, and clips nothing" {
  marks = marks_after(grays([0, 1, 254, 255]), line(Point(0, 255), Point(255, 0)))
  expect not marks.listed(each(Damage.all)).has(true)
}

test "two inputs at an end of the table are enough, even if the scene has just one of them" {
  marks = marks_after(grays([1, 2, 253, 254]), line(Point(1, 2), Point(254, 253)))
  expect marks.listed(:shadows) == [true, false, false, false]
  expect marks.listed(:highlights) == [false, false, false, true]
}

test "a level stretch of curve clips only if it's the lowest or the highest" {
  (output, is_lost, is_blown) = each((30, true, false), (90, false, false), (220, false, true))
  points = [Point(0, 60), Point(100, u8(output)), Point(110, u8(output)), Point(255, 190)]
  marks = marks_after(grays([0, 105, 255]), Curve.through(points))
  expect marks.listed(:shadows) == [false, is_lost, false]
  expect marks.listed(:highlights) == [false, is_blown, false]
}

test "each channel goes by its own table" {
  scene = row_of([rgb(20, 99, 99), rgb(99, 20, 99)])
  red = line(Point(50, 40), Point(255, 255))
  tables = Adjustment { red, green: line(Point(0, 0), Point(100, 200)) }.tables()
  after = scene.adjusted(tables)
  expect after.pixel(0).red == after.pixel(1).green == 40
  expect mark(scene, tables, after).listed(:shadows) == [true, false]
}

fn banded_by_tripling(width: Size, levels: [Level]) -> List<Int> {
  scene = Picture.painted(width, levels.size / width, (x, y) => rgb(40, 40, levels[y * width + x]))
  marks = marks_after(scene, stretch(10, 95))
  List.filled_by(levels.size, index => Int(index)).filter(index => marks.has(:banding, index))
}

test "a smooth step that's tripled is banding, but a real edge or a texture isn't" {
  expect banded_by_tripling(6, [20, 20, 21, 21, 23, 23]) == [1]
  expect banded_by_tripling(6, [20, 20, 21, 20, 21, 21]) == []
}

test "a step that's only doubled isn't banding" {
  marks = marks_after(grays([20, 20, 21, 21]), line(Point(0, 0), Point(100, 200)))
  expect marks.count(:banding) == 0
}

test "banding looks down a column, and doesn't wrap round the end of a row" {
  expect banded_by_tripling(2, [20, 50, 20, 50, 20, 51, 20, 51]) == [3]
  expect banded_by_tripling(4, [70, 20, 20, 21, 21, 50, 50, 50]) == []
  expect banded_by_tripling(4, [70, 70, 70, 20, 20, 21, 21, 50]) == []
}

test "a real edge in one channel isn't banding, though another has a smooth step there" {
  (green, expected) = each((41, 1), (42, 0))
  (one, other) = (rgb(20, 40, 40), rgb(21, u8(green), 40))
  expect marks_after(row_of([one, one, other, other]), stretch(10, 95)).count(:banding) == expected
}

test "a steep negative bands too, and a banded pixel can also be clipped" {
  marks = marks_after(grays([10, 10, 11, 11]), line(Point(10, 255), Point(95, 0)))
  expect marks.listed(:banding) == [false, true, false, false]
  expect marks.listed(:highlights) == [true, true, false, false]
}

test "a picture may have no columns, no rows or just one of either" {
  (width, height) = each((0, 0), (0, 4), (4, 0))
  expect marks_after(Picture.painted(width, height, (_, _) => rgb(20, 20, 20)), stretch(0, 85)).bits
    == []
  expect banded_by_tripling(each(1, 4), [20, 20, 21, 21]) == [1]
}

// The table that takes those `levels` to 100, and leaves the rest alone.
fn merging(levels: [Level]) -> Table {
  Table { outputs: all_levels.map(level => if levels.has(level) { 100 } else { level }) }
}

fn crushed_by(scene: Picture, tables: Tables) -> List<Bool> {
  mark(scene, tables, scene.adjusted(tables)).listed(:crushed_detail)
}

test "the five can be far apart, and include black, white and a level that didn't change" {
  tables = by_channel(_ => merging([0, 30, 200, 255]))
  expect crushed_by(grays([0, 30, 100, 101, 200, 255]), tables)
    == [false, true, true, false, true, false]
}

test "only the levels that a scene uses in the same channel make up the five, each once" {
  scene = each(
    grays([96, 97, 98, 99, 99, 99]),
    row_of([rgb(96, 97, 9), rgb(97, 98, 9), rgb(98, 99, 9), rgb(99, 100, 9)]),
  )
  expect not crushed_by(scene, by_channel(_ => merging([95, 96, 97, 98, 99]))).has(true)
}

test "a pixel that's clipped in one channel isn't crushed in another, but its level counts" {
  scene = row_of([rgb(96, 5, 9), rgb(97, 99, 9), rgb(98, 0, 9), rgb(99, 50, 9), rgb(100, 50, 9)])
  tables = ByChannel {
    ..Adjustment { green: stretch(10, 95) }.tables(),
    red: merging([96, 97, 98, 99]),
  }

  expect crushed_by(scene, tables) == [false, false, true, true, true]
}
