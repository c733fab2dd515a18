// Taking out a color cast, given one color in the scene that should have been gray.
import ./adjustment { Adjustment, curve_of }
import ./color { Channel, Color, Level, black, by_channel, white }
import ./curve { Curve, Point, on_line }

// Each color curve is left with its two ends and one corrective point, so a second pick replaces
// the first. Returns none if a channel of the sample is clipped, since its real color isn't known.
pub fn corrected(curves: Adjustment, sample: Color) -> Adjustment? {
  claim (result is none)
    == any channel: Channel { sample.get(channel) == 0 or sample.get(channel) == 255 }

  // The sample comes out exactly gray.
  claim if result is some(fixed) {
    fixed.table(:red).outputs[sample.red] == fixed.table(:green).outputs[sample.green]
      and fixed.table(:blue).outputs[sample.blue] == fixed.table(:green).outputs[sample.green]
  }

  // Even a click on something vivid turns no tones upside down, and spares the master curve.
  claim if result is some(fixed) {
    fixed.master == curves.master
      and every channel: Channel { fixed.curve(curve_of(channel)).has_rising_points() }
  }

  // Each color curve has one point between its ends, which takes the sample to that gray.
  claim if result is some(fixed) {
    gray = matching_gray(curves, sample)
    is_pinned(curves.red, fixed.red, sample.red, gray)
      and is_pinned(curves.green, fixed.green, sample.green, gray)
      and is_pinned(curves.blue, fixed.blue, sample.blue, gray)
  }

  claim never panics

  if is_clipped(sample.red) or is_clipped(sample.green) or is_clipped(sample.blue) { return none }
  target = target_for(curves, sample)
  Adjustment {
    master: curves.master,
    red: pinned(curves.red, Point(sample.red, target)),
    green: pinned(curves.green, Point(sample.green, target)),
    blue: pinned(curves.blue, Point(sample.blue, target)),
  }
}

// The level that's nearest to the sample's brightness, after a straight line between the ends of
// each color's curve. It's never black or white.
spec fn matching_gray(curves: Adjustment, sample: Color) -> Int {
  thousandths = 299 * by_ends_alone(curves.red, sample.red)
    + 587 * by_ends_alone(curves.green, sample.green)
    + 114 * by_ends_alone(curves.blue, sample.blue)
  min(max((thousandths + 500) / 1000, 1), 254)
}

spec fn by_ends_alone(own: Curve, input: Level) -> Int {
  on_line(own.points[0], own.points[own.points.size - 1], input)
}

// An end is kept if the curve can rise through it and the new point, and otherwise goes to its
// corner.
spec fn is_pinned(was: Curve, now: Curve, input: Level, gray: Int) -> Bool {
  (start, end) = (was.points[0], was.points[was.points.size - 1])
  keeps_start = start.input < input and start.output < gray
  keeps_end = end.input > input and end.output > gray
  now.points.size == 3
    and now.points[0] == (if keeps_start { start } else { Point(0, 0) })
    and now.points[1].input == input
    and now.points[1].output == gray
    and now.points[2] == (if keeps_end { end } else { Point(255, 255) })
}

fn is_clipped(level: Level) -> Bool { level == black or level == white }

// The gray that's as bright as the curves' ends alone would make the sample, by Rec. 601's weights.
fn target_for(curves: Adjustment, sample: Color) -> Level {
  claim black < result < white
  claim result == matching_gray(curves, sample)
  claim never panics

  seen = by_channel(channel => between_ends(curves.curve(curve_of(channel)), sample.get(channel)))
  u8(((299 * seen.red + 587 * seen.green + 114 * seen.blue + 500) / 1000).clamp(1, 254))
}

fn between_ends(own: Curve, input: Level) -> Int {
  claim result == by_ends_alone(own, input) and black <= result <= white
  claim never panics

  ends = Curve.through([own.first(), own.last()])
  proof curve.two_points_make_a_line(ends, input)
  ends.output(input)
}

// An end that's in the way of the new point goes back to its corner.
fn pinned(own: Curve, pin: Point) -> Curve {
  require black < pin.input < white
  claim result.output(pin.input) == pin.output and result.has_rising_points()

  start = if is_before(own.first(), pin) { own.first() } else { Point(black, black) }
  end = if is_before(pin, own.last()) { own.last() } else { Point(white, white) }
  Curve.through([start, pin, end])
}

fn is_before(one: Point, other: Point) -> Bool {
  one.input < other.input and one.output < other.output
}

// While the color curves' ends are in their corners, a pick never takes the spot darker than its
// darkest channel or brighter than its brightest. So one that was gray already keeps its level.
pub proof fn keeps_brightness(curves: Adjustment, sample: Color) {
  require spans_corners(curves.red) and spans_corners(curves.green) and spans_corners(curves.blue)

  spec darkest = min(sample.red, min(sample.green, sample.blue))
  spec brightest = max(sample.red, max(sample.green, sample.blue))
  claim if corrected(curves, sample) is some(fixed) {
    darkest <= fixed.green.output(sample.green) <= brightest
  }
}

spec fn spans_corners(own: Curve) -> Bool {
  own.points[0] == Point(0, 0) and own.points[own.points.size - 1] == Point(255, 255)
}
