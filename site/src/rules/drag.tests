fn spot(input: F64, output: F64) -> Spot { Spot { input, output } }

fn taken_at(points: [Point], at: Spot) -> Drag {
  begin(Curve.through(points), at, 10.0) else panic("that spot is on the graph")
}

test "a point that's taken off center doesn't jump" {
  var held = taken_at([Point(0, 0), Point(100, 100), Point(106, 106)], spot(104.0, 104.0))
  expect held.index == 2 and held.curve.last() == Point(106, 106)
  held.follow(spot(114.0, 900.0))
  expect held.curve.last() == Point(116, 255)
}

test "a press straight above a point brings that point, and doesn't add a second" {
  held = taken_at([Point(0, 0), Point(100, 100)], spot(100.0, 200.0))
  expect held.curve.points == [Point(0, 0), Point(100, 200)]
}

test "a full curve's points can be taken, but no more can be added" {
  full = Curve.through(List.filled_by(16, index => Point(u8(index), 0)))
  expect begin(full, spot(18.0, 0.0), 10.0)?.index == 15
  expect begin(full, spot(99.0, 0.0), 10.0) fails NoRoom.full
  expect begin(full, spot(99.0, -14.0), 10.0) is none
}
