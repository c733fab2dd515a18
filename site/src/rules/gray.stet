// Taking out a color cast, given one color in the scene that should have been gray.
import ./adjustment { Adjustment, curve_of }
import ./color { Channel, Color, Level, black, by_channel, white }
import ./curve { Curve, Point }

// Each color curve is left with its two ends and one corrective point, so a second pick replaces
// the first. Returns none if a channel of the sample is clipped, since its real color isn't known.
pub fn corrected(curves: Adjustment, sample: Color) -> Adjustment? {
  claim (result is none)
    == any channel: Channel { sample.get(channel) == 0 or sample.get(channel) == 255 }

  // The sample comes out exactly gray.
  claim if result is some(fixed) {
    fixed.table(:red).outputs[sample.red] == fixed.table(:green).outputs[sample.green]
      and fixed.table(:blue).outputs[sample.blue] == fixed.table(:green).outputs[sample.green]
  }

  // Even a click on something vivid turns no tones upside down, and spares the master curve.
  claim if result is some(fixed) {
    fixed.master == curves.master
      and every channel: Channel { fixed.curve(curve_of(channel)).has_rising_points() }
  }

  if is_clipped(sample.red) or is_clipped(sample.green) or is_clipped(sample.blue) { return none }
  target = target_for(curves, sample)
  Adjustment {
    master: curves.master,
    red: pinned(curves.red, Point(sample.red, target)),
    green: pinned(curves.green, Point(sample.green, target)),
    blue: pinned(curves.blue, Point(sample.blue, target)),
  }
}

fn is_clipped(level: Level) -> Bool { level == black or level == white }

// The gray that's as bright as the curves' ends alone would make the sample, by Rec. 601's weights.
fn target_for(curves: Adjustment, sample: Color) -> Level {
  claim black < result < white

  seen = by_channel(channel => {
    own = curves.curve(curve_of(channel))
    Int(Curve.through([own.first(), own.last()]).output(sample.get(channel)))
  })

  u8(((299 * seen.red + 587 * seen.green + 114 * seen.blue + 500) / 1000).clamp(1, 254))
}

// An end that's in the way of the new point goes back to its corner.
fn pinned(own: Curve, pin: Point) -> Curve {
  require black < pin.input < white
  claim result.output(pin.input) == pin.output and result.has_rising_points()

  start = if is_before(own.first(), pin) { own.first() } else { Point(black, black) }
  end = if is_before(pin, own.last()) { own.last() } else { Point(white, white) }
  Curve.through([start, pin, end])
}

fn is_before(one: Point, other: Point) -> Bool {
  one.input < other.input and one.output < other.output
}
