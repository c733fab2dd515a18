part of curve

proof fn subdividing_keeps_a_line(before: Curve, after: Curve, input: Level) {
  spec added = Point(input, before.output(input))

  require before.is_roomiest(input)
  require if before.points.size == 2 { after.points == [before.points[0], added, before.points[1]] }

  claim if before.points.size == 2 {
    every level: Level { (Int(after.output(level)) - before.output(level)).abs() <= 1 }
  }

  if before.points.size > 2 { return }
  middle_is_roomiest(before, input)
  prove every level: Level { (Int(after.output(level)) - before.output(level)).abs() <= 1 } by {
    halving_keeps_a_line(before, after, level)
  }
}

proof fn middle_is_roomiest(line: Curve, input: Level) {
  require line.points.size == 2 and line.is_roomiest(input)

  spec (from, to) = (Int(line.points[0].input), Int(line.points[1].input))
  claim input == (from + to) / 2

  prove line.room_at(u8((from + to) / 2)) == (to - from) / 2
}

// Rounding puts a line's middle point up to half a level off it, and the curve through that point
// bows by up to half a level more.
proof fn halving_keeps_a_line(line: Curve, halved: Curve, input: Level) {
  require line.points.size == 2 and halved.points.size == 3
  require halved.points[0] == line.points[0] and halved.points[2] == line.points[1]
  require halved.points[1].output == line.output(halved.points[1].input)
  require (halved.width(0) - halved.width(1)).abs() <= 1
  claim (Int(halved.output(input)) - line.output(input)).abs() <= 1

  two_points_make_a_line(line, halved.points[1].input)
  two_points_make_a_line(line, input)
  (width, height) = (line.width(0), line.rise(0).abs())
  (left, right) = (halved.ease(0), halved.ease(1))
  prove left.height + right.height == height and left.width + right.width == width
  prove left.height == (2 * height * left.width + width) / (2 * width)
  bends_a_little(halved, 0, 1)
  bends_a_little(halved, 1, 0)
  step = Int(input) - line.points[0].input
  if 0 < step <= left.width { ease.stays_near_line(left, step, 0, 0, width, height) }
  if left.width < step <= width {
    ease.stays_near_line(right, step - left.width, left.width, left.height, width, height)
  }
}

proof fn bends_a_little(halved: Curve, span: Size, other: Size) {
  require halved.points.size == 3 and span + other == 1
  require halved.rise(span) * halved.rise(other) >= 0

  spec (width, other_width) = (halved.width(span), halved.width(other))
  spec (height, other_height) = (halved.rise(span).abs(), halved.rise(other).abs())

  require (width - other_width).abs() <= 1
  require 2 * (height * other_width - other_height * width).abs() <= width + other_width

  claim halved.ease(span).is_nearly_straight()

  if height > 0 and other_height > 0 {
    shares_a_near_slope(width, other_width, height, other_height)
  }

  prove height * (halved.steepness_beside(span, other) - straight).abs() <= 2 * straight
}

proof fn shares_a_near_slope(
  width: Distance,
  other_width: Distance,
  height: Distance,
  other_height: Distance,
) {
  require width > 0 and other_width > 0 and height > 0 and other_height > 0
  require (width - other_width).abs() <= 1
  require 2 * (height * other_width - other_height * width).abs() <= width + other_width

  spec shared = shared_slope(width, other_width, height * other_width, other_height * width)
  claim height * (shared - straight).abs() <= 2 * straight

  (slope, other_slope) = (height * other_width, other_height * width)
  weight = 2 * width + other_width
  own_part = (width + other_width) * other_slope
  whole = own_part + other_width * other_slope + weight * slope

  // The shared slope is off the span's own only by as much as the two spans' slopes differ.
  prove 3 * own_part - whole == weight * (other_slope - slope)
  prove 2 * (3 * own_part - whole).abs() <= 3 * other_width * weight
  is_near_a_third(own_part, whole, height)
}

proof fn is_near_a_third(part: Int, whole: Int, height: Distance) {
  require part >= 0 and whole > 0 and 2 * height * (3 * part - whole).abs() <= 3 * whole
  claim height * (steepest * part / whole - straight).abs() <= 2 * straight

  off = (steepest * part / whole - straight).abs()
  prove 2 * height * (off - 1) * whole <= 3 * straight * whole
}
