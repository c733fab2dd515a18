import ./color { all_levels }

fn s_curve() -> Curve {
  Curve.through([Point(0, 0), Point(64, 40), Point(192, 220), Point(255, 255)])
}

test "the diagonal changes nothing" {
  level = u8(each(0..256))
  expect Curve().output(level) == level
  expect Curve.through([Point(0, 0), Point(9, 9), Point(255, 255)]).output(level) == level
}

test "a curve is level outside its points, and straight between two" {
  curve = Curve.through([Point(50, 10), Point(150, 210)])
  expect [0, 50, 51, 100, 150, 255].map(input => curve.output(u8(input)))
    == [10, 10, 12, 110, 210, 210]
}

test "an S is smooth through its points" {
  // Worked by hand: the slopes at the four points are 0.523, 0.830, 0.759 and 0.454.
  expect [32, 128, 224].map(input => s_curve().output(u8(input))) == [18, 131, 240]
}

test "a cliff beside a shelf doesn't ring, as a natural spline would" {
  curve = Curve.through([Point(0, 0), Point(100, 10), Point(104, 240), Point(255, 241)])
  expect curve.output(u8(each(0..=100))) <= 10
  expect curve.output(130) == 240
}

test "a point that's pulled past its neighbor stops beside it" {
  var curve = s_curve()
  curve.move(1, Point(250, 7))
  expect curve.points[1] == Point(191, 7)
  curve.move(1, Point(0, 8))
  expect curve.points[1] == Point(1, 8)
  curve.move(1, Point(90, 9))
  expect curve.points[1] == Point(90, 9)
}

test "an end can go back to its corner, and a point that's hemmed in only goes up or down" {
  var curve = Curve.through([Point(9, 0), Point(10, 50), Point(11, 255)])
  curve.move(1, Point(each(0, 255), 60))
  curve.move(0, Point(0, 1))
  curve.move(2, Point(255, 2))
  expect curve.points == [Point(0, 1), Point(10, 60), Point(255, 2)]
}

test "a full curve takes no more points" {
  var curve = Curve()
  for input in 1..=14 { expect curve.add(Point(u8(input), 0)) == input }
  expect curve.add(Point(99, 0)) fails NoRoom.full
  curve.remove(3)
  expect curve.add(Point(2, 0)) fails NoRoom.crowded
  expect curve.add(Point(99, 0)) == 14
}

test "saved points that are out of order aren't read" {
  expect json.try_decode<Curve>(json.encode(s_curve())) == s_curve()
  expect json.try_decode<Curve>(`{"points":[{"input":9,"output":0},{"input":9,"output":5}]}`)
    is none
}

// The most that any output differs between two curves.
fn farthest_apart(one: Curve, other: Curve) -> Int {
  all_levels.map(input => (Int(one.output(input)) - other.output(input)).abs()).max()
    else panic("there are 256 levels")
}

test "subdividing a line moves no output by more than one level" (from: Point, to: Point) {
  if from.input >= to.input { return }
  line = Curve.through([from, to])
  var divided = copy line
  _ = divided.subdivide() catch _ {}
  expect farthest_apart(line, divided) <= 1
}

test "a curve that's both full and crowded is refused for being full" {
  var curve = Curve.through(List.filled_by(16, input => Point(u8(input), 0)))
  expect curve.subdivide() fails NoRoom.full
  curve.remove(15)
  expect curve.subdivide() fails NoRoom.crowded
}
