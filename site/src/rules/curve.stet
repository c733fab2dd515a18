// A tone curve: a few points, and the smooth line through them.
import json { Json }
import ./color { Level, black, white }
import ./ease { Distance, Ease, Steepness, steepest, straight }

part proofs/curve

pub const max_points = 16

pub data Point { input: Level, output: Level }
pub Point is Json

pub fn Point.new(input: Level, output: Level) -> Point { Point { input, output } }

pub type Curve { pub readonly points: List<Point> }
  claim 2 <= @points.size <= max_points
  // No input has two points, so none can have two outputs.
  claim are_in_order(@points)

pub Curve is Json

pub fn are_in_order(points: [Point]) -> Bool {
  claim result == every later in 0..points.size {
    every earlier in 0..later { points[earlier].input < points[later].input }
  }

  for at in 1..points.size {
    if points[at - 1].input >= points[at].input { return false }
  }

  true
}

// The diagonal, which changes nothing.
pub fn Curve.new() -> Curve { Curve { points: [Point(black, black), Point(white, white)] } }

pub fn Curve.through(points: [Point]) -> Curve {
  require 2 <= points.size <= max_points and are_in_order(points)
  claim result.points == points

  Curve { points }
}

pub fn Curve.first(self) -> Point { @points[0] }
pub fn Curve.last(self) -> Point { @points[@points.size - 1] }

// The curve is level before its first point and after its last.
pub fn Curve.output(self, input: Level) -> Level {
  claim every point in @points {
    if point.input == input { result == point.output }
  }

  spec last = @points[@points.size - 1]
  claim if input <= @points[0].input { result == @points[0].output }
  claim if input >= last.input { result == last.output }
  claim never panics

  if input <= @first().input { return @first().output }
  next = @points.find_where(point => input <= point.input) else return @last().output
  @along(next - 1, input)
}

// A span is the part of the curve between the point at that index and the next.
fn Curve.along(self, span: Size, input: Level) -> Level {
  require span + 1 < @points.size
  require @points[span].input <= input <= @points[span + 1].input
  claim never panics

  from = @points[span]
  climbed = @ease(span).climbed(input - from.input)
  u8(if @rise(span) >= 0 { from.output + climbed } else { from.output - climbed })
}

fn Curve.width(self, span: Size) -> Int { @points[span + 1].input - @points[span].input }
fn Curve.rise(self, span: Size) -> Int { Int(@points[span + 1].output) - @points[span].output }

fn Curve.ease(self, span: Size) -> Ease {
  require span + 1 < @points.size
  claim result.width == @width(span) and result.height == @rise(span).abs()
  claim never panics

  is_first = span == 0
  is_last = span + 2 == @points.size
  var start: Steepness = if is_first { straight } else { @steepness_beside(span, span - 1) }
  var end: Steepness = if is_last { straight } else { @steepness_beside(span, span + 1) }

  // The curve's own ends are left unbent, like those of a springy ruler.
  if is_first { start = (steepest - end) / 2 }
  if is_last { end = (steepest - start) / 2 }
  Ease { width: @width(span), height: @rise(span).abs(), start, end }
}

// Where two spans meet, they share a slope, which is a weighted harmonic mean of their own
// (Fritsch and Butland's). A peak, a trough or the edge of a level span is flat.
fn Curve.steepness_beside(self, span: Size, neighbor: Size) -> Steepness {
  require span + 1 < @points.size and neighbor + 1 < @points.size
  claim never panics

  if @rise(span) * @rise(neighbor) <= 0 { return 0 }
  (width, other_width) = (@width(span), @width(neighbor))
  shared_slope(width, other_width, @rise(span).abs() * other_width, @rise(neighbor).abs() * width)
}

// Both slopes have been multiplied by both widths, to keep them whole.
fn shared_slope(
  width: Factor,
  other_width: Factor,
  slope: Factor,
  other_slope: Factor,
) -> Steepness {
  claim never panics

  own_part = (width + other_width) * other_slope
  whole = own_part + other_width * other_slope + (2 * width + other_width) * slope
  steepest * own_part / whole
}

type Factor = Int where 1 <= it <= 255 * 255

// Between rising points the curve never dips, and between falling ones it never climbs.
pub proof fn follows_its_points(curve: Curve, span: Size, darker: Level, lighter: Level) {
  require span + 1 < curve.points.size
  require curve.points[span].input <= darker <= lighter <= curve.points[span + 1].input
  claim if curve.points[span].output <= curve.points[span + 1].output {
    curve.output(darker) <= curve.output(lighter)
  }

  claim if curve.points[span].output >= curve.points[span + 1].output {
    curve.output(darker) >= curve.output(lighter)
  }

  start = curve.points[span].input
  ease.never_slips_back(curve.ease(span), darker - start, lighter - start)
}

pub spec fn Curve.has_rising_points(self) -> Bool {
  every at in 1..@points.size { @points[at - 1].output <= @points[at].output }
}

// If all the points rise, no tone ever comes out darker than a tone that was darker than it.
pub proof fn keeps_tones_in_order(curve: Curve, darker: Level, lighter: Level) {
  require curve.has_rising_points() and darker <= lighter
  claim curve.output(darker) <= curve.output(lighter)
  decreases lighter

  if darker == lighter { return }
  keeps_tones_in_order(curve, darker, lighter - 1)
  if curve.points.find_where(point => lighter <= point.input) is some(next) and next > 0 {
    follows_its_points(curve, next - 1, lighter - 1, lighter)
  }
}

// The straight line between two points, to the nearest level. It's level beyond them.
pub spec fn on_line(from: Point, to: Point, input: Level) -> Int {
  require from.input < to.input

  (width, rise) = (Int(to.input) - from.input, Int(to.output) - from.output)
  step = (Int(input) - from.input).clamp(0, width)
  climbed = (2 * rise.abs() * step + width) / (2 * width)
  if rise >= 0 { from.output + climbed } else { from.output - climbed }
}

pub proof fn two_points_make_a_line(curve: Curve, input: Level) {
  require curve.points.size == 2
  claim curve.output(input) == on_line(curve.points[0], curve.points[1], input)

  ease.stays_straight(curve.ease(0), (Int(input) - curve.points[0].input).clamp(0, curve.width(0)))
}

// A curve is crowded if every input that a new point could take has one already.
pub type NoRoom = full | crowded

// Returns the new point's index.
pub fn Curve.add(edit self, point: Point) -> Size {
  claim fails
    == old (@points.size == max_points or @points.any(other => other.input == point.input))
  claim if fails reason {
    identical(self, old self) and (reason == :full) == (@points.size == max_points)
  }

  claim if succeeds {
    @points == old @points[..result] + [point] + old @points[result..]
  }

  claim never panics

  if @points.size == max_points { fail NoRoom.full }
  if @points.any(other => other.input == point.input) { fail NoRoom.crowded }
  at = @points.find_where(other => other.input > point.input) else @points.size
  @points.insert(at, point)
  at
}

// Adds a point on the curve, between its ends, and returns its index.
pub fn Curve.subdivide(edit self) -> Size {
  spec before = old self
  claim fails == (before.points.size == max_points or not before.has_free_input())
  claim if fails reason {
    identical(self, before) and (reason == :full) == (before.points.size == max_points)
  }

  claim if succeeds {
    added = @points[result]
    @points == before.points[..result] + [added] + before.points[result..]
      and added.output == before.output(added.input)
      and before.is_roomiest(added.input)
  }

  // The ends say which tones are clipped, so a new one would change the whole photo.
  claim @first() == before.first() and @last() == before.last()
  claim if before.points.size == 2 {
    every level: Level { (Int(@output(level)) - before.output(level)).abs() <= 1 }
  }

  claim never panics

  if @points.size == max_points { fail NoRoom.full }
  input = @roomiest_input() else fail NoRoom.crowded
  index = @add(Point(input, @output(input)))
  proof subdividing_keeps_a_line(before, self, input)
  index
}

spec fn Curve.is_between_ends(self, input: Level) -> Bool {
  @points[0].input < input < @points[@points.size - 1].input
}

spec fn Curve.has_free_input(self) -> Bool {
  any input: Level {
    @is_between_ends(input) and every point in @points { point.input != input }
  }
}

// Every other input between the ends is nearer to a point, or else is as near and is higher.
spec fn Curve.is_roomiest(self, input: Level) -> Bool {
  @is_between_ends(input) and every other: Level {
    if @is_between_ends(other) {
      if other < input {
        @room_at(other) < @room_at(input)
      } else {
        @room_at(other) <= @room_at(input)
      }
    }
  }
}

fn Curve.roomiest_input(self) -> Level? {
  claim match result {
    some(input) => @is_roomiest(input) and @room_at(input) > 0
    none => not @has_free_input()
  }

  var roomiest = @first().input
  for input in @first().input..@last().input {
    if @room_at(input) > @room_at(roomiest) { roomiest = input }
  }

  if @room_at(roomiest) > 0 { roomiest } else { none }
}

// How far an input is from the nearest point's.
fn Curve.room_at(self, input: Level) -> Int {
  claim every point in @points { result <= (Int(point.input) - input).abs() }
  claim any point in @points { result == (Int(point.input) - input).abs() }

  @points.map(point => (Int(point.input) - input).abs()).min() else panic("a curve has points")
}

// A point stops one level short of its neighbors, and never pushes or passes them.
pub fn Curve.move(edit self, index: Size, to: Point) {
  require index < @points.size
  claim @points.size == old @points.size and @points[index].output == to.output
  claim every at in 0..@points.size { at == index or @points[at] == old @points[at] }

  // Of all the inputs between its neighbors, it gets the nearest to the one that was asked for.
  claim every input: Level {
    is_free = (index == 0 or @points[index - 1].input < input)
      and (index + 1 == @points.size or input < @points[index + 1].input)
    not is_free or (Int(@points[index].input) - to.input).abs() <= (Int(input) - to.input).abs()
  }

  claim never panics

  lowest = if index == 0 { black } else { @points[index - 1].input + 1 }
  highest = if index + 1 == @points.size { white } else { @points[index + 1].input - 1 }
  @points[index] = Point(to.input.clamp(lowest, highest), to.output)
}

pub fn Curve.can_remove(self) -> Bool { @points.size > 2 }

pub fn Curve.remove(edit self, index: Size) {
  require index < @points.size and @can_remove()
  claim @points == old @points[..index] + old @points[index + 1..]
  claim never panics

  _ = @points.remove(index)
}
