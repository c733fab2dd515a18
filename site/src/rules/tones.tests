import ./adjustment { Adjustment }
import ./curve { Curve, Point }
import ./fixtures { curve_from, line, stretch }

fn table_of(master: Curve) -> Table { Adjustment { master }.table(:red) }

test "tripling the contrast skips two levels in three, and crushes what's outside" {
  scene = Histogram.of([8, 9, 10, 11, 12, 12, 40])
  expect crushed(scene, table_of(stretch(10, 95))) == [9, 10]
  expect skipped(scene, table_of(stretch(10, 95))) == [1, 2, 4, 5]
}

test "tones that the scene doesn't have cost nothing" {
  expect crushed(Histogram.of([10, 95]), table_of(stretch(10, 95))) == []
  expect skipped(Histogram.of([10, 95]), table_of(stretch(10, 95))) == []
}

test "a negative loses nothing, and a steep one skips" {
  negative = table_of(line(Point(0, 255), Point(255, 0)))
  expect crushed(Histogram.of(all_levels), negative) == []
  expect skipped(Histogram.of(all_levels), negative) == []
  expect skipped(Histogram.of([0, 1]), table_of(line(Point(0, 255), Point(85, 0)))) == [253, 254]
}

test "a curve that turns back crushes tones that are far apart, and can fill its own gaps" {
  peak = table_of(Curve.through([Point(10, 0), Point(11, 4), Point(50, 2), Point(90, 0)]))
  scene = Histogram.of([10, 11, 50, 90])
  expect crushed(scene, peak) == [90]
  expect skipped(scene, peak) == [1, 3]
}

test "the crushed tones are just those that the result is short of" (
  plane: List<u8>,
  points: List<Point>,
) {
  table = table_of(curve_from(points))
  left = Set.of(plane.map(level => table.outputs[level]))
  expect crushed(Histogram.of(plane), table).size == Set.of(plane).size - left.size
}

test "on a full ramp, the skipped levels are all the holes in the result" (points: List<Point>) {
  table = table_of(curve_from(points))
  reached = table.outputs.sorted()
  holes = all_levels.filter(level => reached[0] < level < reached[255] and not reached.has(level))
  expect skipped(Histogram.of(all_levels), table) == holes
}
