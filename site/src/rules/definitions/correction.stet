// What correction.stet is checked against. It follows README.md, and none of it is ever run.
part of correction

// Every sample comes out exactly neutral, all at once, and no color curve turns tones upside down.
pub spec fn is_balanced(curves: Adjustment) -> Bool {
  curves.samples.all.all(sample => is_neutral_in(curves, sample))
    and every channel: Channel { curves.curve(curve_of(channel)).has_rising_points() }
}

spec fn is_neutral_in(curves: Adjustment, sample: Sample) -> Bool {
  shown = look_up(curves.tables(), sample.color)
  shown.red == shown.green == shown.blue
}

// Strength stays as it was, unless a sample wouldn't be neutral there. Then it goes back to 100.
spec fn keeps_strength_if_it_can(curves: Adjustment, old_strength: Strength) -> Bool {
  can_keep = curves.samples.all.all(
    sample => is_neutral_in(Adjustment { ..curves, strength: old_strength }, sample)
  )
  curves.strength == if can_keep { old_strength } else { 100 }
}

// Step 1 of "How samples set the curves". The black and the white each set an end.
spec fn expected_ends(held: Samples, old_ends: Ends, channel: Channel) -> Ends {
  start = if held.black() is some(sample) {
    Point(sample.color.get(channel), 0)
  } else {
    old_ends.start
  }

  end = if held.white() is some(sample) {
    Point(sample.color.get(channel), 255)
  } else {
    old_ends.end
  }

  if start.input < end.input and start.output < end.output { return Ends { start, end } }
  if held.black() is not none { return Ends { start, end: Point(255, 255) } }
  if held.white() is not none { return Ends { start: Point(0, 0), end } }
  old_ends
}

spec fn all_expected_ends(held: Samples, old_ends: ByChannel<Ends>) -> ByChannel<Ends> {
  ByChannel {
    red: expected_ends(held, old_ends.red, :red),
    green: expected_ends(held, old_ends.green, :green),
    blue: expected_ends(held, old_ends.blue, :blue),
  }
}

// Step 2. Each gray has one point, and an end is kept if the curve can rise through it and all of
// those.
spec fn are_expected_points(
  points: [Point],
  held: Samples,
  old_ends: ByChannel<Ends>,
  channel: Channel,
) -> Bool {
  (grays, ends) = (held.grays(), all_expected_ends(held, old_ends))
  (start, end) = (ends.get(channel).start, ends.get(channel).end)
  keeps_start = every gray in grays {
    start.input < gray.color.get(channel) and start.output < expected_gray(ends, gray.color)
  }

  keeps_end = every gray in grays {
    end.input > gray.color.get(channel) and end.output > expected_gray(ends, gray.color)
  }

  points.size == grays.size + 2
    and points[0] == (if keeps_start { start } else { Point(0, 0) })
    and points[points.size - 1] == (if keeps_end { end } else { Point(255, 255) })
    and every at in 0..grays.size {
      points[at + 1].input == grays[at].color.get(channel)
        and points[at + 1].output == expected_gray(ends, grays[at].color)
    }
}

// The level that's nearest to the sample's brightness, after a straight line between the ends of
// each color's curve. It's never black or white.
spec fn expected_gray(ends: ByChannel<Ends>, sample: Color) -> Int {
  thousandths = 299 * on_line(ends.red.start, ends.red.end, sample.red)
    + 587 * on_line(ends.green.start, ends.green.end, sample.green)
    + 114 * on_line(ends.blue.start, ends.blue.end, sample.blue)
  min(max((thousandths + 500) / 1000, 1), 254)
}

// Step 3. If the points wouldn't rise, the first two steps are taken again from the corners.
spec fn is_rebuilt(curves: Adjustment, old_ends: ByChannel<Ends>) -> Bool {
  from = if would_rise(curves.samples, old_ends) { old_ends } else { all_corners }
  are_expected_points(curves.red.points, curves.samples, from, :red)
    and are_expected_points(curves.green.points, curves.samples, from, :green)
    and are_expected_points(curves.blue.points, curves.samples, from, :blue)
}

// Once there's a sample, the ends give way to it, so only the grays can fail to rise.
spec fn would_rise(held: Samples, old_ends: ByChannel<Ends>) -> Bool {
  if held.all.is_empty() {
    return every channel: Channel {
      old_ends.get(channel).start.output < old_ends.get(channel).end.output
    }
  }

  (grays, ends) = (held.grays(), all_expected_ends(held, old_ends))
  every at in 1..grays.size {
    expected_gray(ends, grays[at - 1].color) < expected_gray(ends, grays[at].color)
  }
}
