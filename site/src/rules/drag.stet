// Taking hold of a curve and pulling it.
import ./color { nearest_level }
import ./curve { Curve, NoRoom, Point, max_points }

// Where a pointer is, in levels. It may be between two of them, or off the graph.
pub data Spot { input: F64, output: F64 }

fn Spot.is_on_graph(self) -> Bool { -1.0 < @input < 256.0 and -1.0 < @output < 256.0 }

// `offset` goes from the pointer to the point, so that a point doesn't jump when it's taken.
pub type Drag { pub readonly curve: Curve, pub readonly index: Size, offset: Spot }
  claim @index < @curve.points.size

// Takes the nearest point if it's within reach, and otherwise puts one under the pointer. Returns
// none if that would be off the graph.
pub fn begin(take held: Curve, spot: Spot, reach: F64) -> Drag? fails NoRoom {
  // Apart from the point that it takes, a press never adds, moves or loses one.
  claim if succeeds and result is some(begun) {
    taken = begun.curve.points[begun.index]
    every point: Point {
      point.input == taken.input or begun.curve.points.has(point) == old held.points.has(point)
    }
  }

  claim if fails reason { reason == :full and old held.points.size == max_points }
  claim never panics

  nearest = nearest_point(held, spot)
  found = held.points[nearest]
  if spot.distance_to(found) <= reach {
    return Drag { curve: held, index: nearest, offset: spot.offset_to(found) }
  }

  if not spot.is_on_graph() { return none }
  point = Point(nearest_level(spot.input), nearest_level(spot.output))
  index = held.points.find_where(other => other.input == point.input) else held.add(point)
  held.move(index, point)
  Drag { curve: held, index, offset: Spot { input: 0.0, output: 0.0 } }
}

pub fn Drag.follow(edit self, spot: Spot) {
  // Only the point that was taken moves.
  claim @index == old @index and @curve.points.size == old @curve.points.size
  claim every at in 0..@curve.points.size {
    at == @index or @curve.points[at] == old @curve.points[at]
  }

  // It goes where it's pulled, unless a neighbor is in the way.
  spec wanted = nearest_level(spot.input + old @offset.input)
  claim @curve.points[@index].input == wanted
    or (@index > 0 and wanted <= @curve.points[@index - 1].input)
    or (@index + 1 < @curve.points.size and wanted >= @curve.points[@index + 1].input)
  claim @curve.points[@index].output == nearest_level(spot.output + old @offset.output)
  claim never panics

  input = nearest_level(spot.input + @offset.input)
  @curve.move(@index, Point(input, nearest_level(spot.output + @offset.output)))
}

fn nearest_point(held: Curve, spot: Spot) -> Size {
  claim result < held.points.size

  var nearest: Size = 0
  for index, point in held.points {
    if spot.distance_to(point) < spot.distance_to(held.points[nearest]) { nearest = index }
  }

  nearest
}

fn Spot.offset_to(self, point: Point) -> Spot {
  Spot { input: F64(point.input) - @input, output: F64(point.output) - @output }
}

fn Spot.distance_to(self, point: Point) -> F64 {
  offset = @offset_to(point)
  offset.input.hypot(offset.output)
}
