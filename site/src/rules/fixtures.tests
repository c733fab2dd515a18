// Small curves and pictures whose answers can be worked out by hand.
import ./color { ByChannel, Color, Level }
import ./curve { Curve, Point }
import ./picture { Picture, Place }
import ./samples { Kind, Sample }

pub fn line(from: Point, to: Point) -> Curve { Curve.through([from, to]) }

pub fn through(points: [(Level, Level)]) -> Curve {
  Curve.through(points.map(((input, output)) => Point(input, output)))
}

// Takes `low` to black and `high` to white.
pub fn stretch(low: Level, high: Level) -> Curve { line(Point(low, 0), Point(high, 255)) }

pub fn rgb(red: Level, green: Level, blue: Level) -> Color { ByChannel { red, green, blue } }

pub fn row_of(colors: [Color]) -> Picture { Picture.painted(colors.size, 1, (x, _) => colors[x]) }

pub fn grays(levels: [Level]) -> Picture { row_of(levels.map(level => rgb(level, level, level))) }

pub fn color_in(painted: Picture, place: Place) -> Color {
  (x, y) = place.pixel_in(painted.width, painted.height)
  painted.pixel(y * painted.width + x)
}

// Any curve that could be drawn, from any points at all.
pub fn curve_from(points: [Point]) -> Curve {
  var drawn = Curve()
  for point in points {
    _ = drawn.add(point) catch _ {
      drawn.move(if point.input < 128 { 0 } else { drawn.points.size - 1 }, point)
    }
  }

  drawn
}

// Where it came from makes no difference to the rules.
pub fn sample(kind: Kind, red: Level, green: Level, blue: Level) -> Sample {
  Sample { kind, x: 0, y: 0, color: rgb(red, green, blue) }
}
