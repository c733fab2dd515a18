part of correction

// What a color's curve is to make of a sample.
spec fn expected_output(sample: Sample, held: Samples, old_ends: ByChannel<Ends>) -> Int {
  match sample.kind {
    :black => 0
    :gray => expected_gray(all_expected_ends(held, old_ends), sample.color)
    :white => 255
  }
}

// No gray is in the way of the black or the white.
proof fn grays_are_inside(held: Samples, channel: Channel) {
  claim every gray in held.grays() { 0 < gray.color.get(channel) < 255 }
  claim if held.black() is some(darkest) {
    darkest.color.get(channel) < 255
      and every gray in held.grays() { darkest.color.get(channel) < gray.color.get(channel) }
  }

  claim if held.white() is some(brightest) {
    brightest.color.get(channel) > 0
      and every gray in held.grays() { gray.color.get(channel) < brightest.color.get(channel) }
  }

  claim if held.black() is some(darkest) and held.white() is some(brightest) {
    darkest.color.get(channel) < brightest.color.get(channel)
  }
}

proof fn gives_expected_output(
  own: Curve,
  held: Samples,
  old_ends: ByChannel<Ends>,
  channel: Channel,
  sample: Sample,
) {
  require are_expected_points(own.points, held, old_ends, channel) and held.all.has(sample)
  claim own.output(sample.color.get(channel)) == expected_output(sample, held, old_ends)

  grays_are_inside(held, channel)
  if sample.kind == :gray { prove held.grays().has(sample) }
}

proof fn comes_out_neutral(curves: Adjustment, old_ends: ByChannel<Ends>) {
  require curves.strength == full_strength
  require are_expected_points(curves.red.points, curves.samples, old_ends, :red)
  require are_expected_points(curves.green.points, curves.samples, old_ends, :green)
  require are_expected_points(curves.blue.points, curves.samples, old_ends, :blue)
  claim every sample in curves.samples.all { is_neutral_in(curves, sample) }

  prove every sample in curves.samples.all { is_neutral_in(curves, sample) } by {
    gives_expected_output(curves.red, curves.samples, old_ends, :red, sample)
    gives_expected_output(curves.green, curves.samples, old_ends, :green, sample)
    gives_expected_output(curves.blue, curves.samples, old_ends, :blue, sample)
  }
}

proof fn only_grays_can_fall(
  points: [Point],
  held: Samples,
  old_ends: ByChannel<Ends>,
  channel: Channel,
) {
  require are_expected_points(points, held, old_ends, channel)
  claim all_rise(points)
    == if held.all.is_empty() {
      old_ends.get(channel).start.output < old_ends.get(channel).end.output
    } else {
      would_rise(held, old_ends)
    }

  grays_are_inside(held, channel)
  grays = held.grays()
  if held.all.is_empty() {
    prove grays.is_empty() and held.black() is none and held.white() is none
    return
  }

  if grays.is_empty() { return }

  prove is_before(points[0], points[1])
}

// A line from 0 to 255 climbs at least one level for each of its inputs. So it keeps the grays
// apart in every channel, and their matching grays too.
proof fn corners_always_rise(held: Samples) {
  claim would_rise(held, all_corners)

  (grays, ends) = (held.grays(), all_expected_ends(held, all_corners))
  prove every at in 1..grays.size {
    expected_gray(ends, grays[at - 1].color) < expected_gray(ends, grays[at].color)
  } by {
    keeps_grays_apart(held, at, :red)
    keeps_grays_apart(held, at, :green)
    keeps_grays_apart(held, at, :blue)
  }
}

proof fn keeps_grays_apart(held: Samples, at: Size, channel: Channel) {
  require 1 <= at < held.grays().size

  spec ends = expected_ends(held, corners, channel)
  spec darker = held.grays()[at - 1].color.get(channel)
  spec lighter = held.grays()[at].color.get(channel)
  claim 0 < on_line(ends.start, ends.end, darker) < on_line(ends.start, ends.end, lighter) < 255

  grays_are_inside(held, channel)
  climbs_at_each_level(ends, darker, lighter)
}

proof fn climbs_at_each_level(ends: Ends, darker: Level, lighter: Level) {
  require ends.start.output == 0 and ends.end.output == 255
  require ends.start.input <= darker < lighter <= ends.end.input
  claim 0 <= on_line(ends.start, ends.end, darker) < on_line(ends.start, ends.end, lighter) <= 255
}

proof fn expected_points_are_unique(one: [Point], other: [Point], held: Samples, channel: Channel) {
  require are_expected_points(one, held, all_corners, channel)
    and are_expected_points(other, held, all_corners, channel)
  claim one == other
}

// From straight curves, an end without a sample never leaves its corner.
proof fn keeps_corners(versions: [Adjustment], at: Size) {
  require is_way(versions) and at < versions.size
  claim versions[at].master == Curve() and is_rebuilt(versions[at], all_corners)
  claim versions[at].strength == full_strength
  decreases at

  if at == 0 { return }
  keeps_corners(versions, at - 1)
  earlier = versions[at - 1]
  prove every picked: Sample {
    if with_sample(earlier, picked) returns fixed { is_rebuilt(fixed, all_corners) }
  } by {
    pick_keeps_corners(earlier, picked)
  }

  prove every index in 0..earlier.samples.all.size {
    if without_sample(earlier, index) returns fixed { is_rebuilt(fixed, all_corners) }
  } by {
    removal_keeps_corners(earlier, index)
  }
}

proof fn pick_keeps_corners(earlier: Adjustment, picked: Sample) {
  require is_rebuilt(earlier, all_corners)
  claim if with_sample(earlier, picked) returns fixed { is_rebuilt(fixed, all_corners) }

  if earlier.samples.refuses(picked) { return }
  fixed = with_sample(earlier, picked)
  ends_are_corners(earlier)

  // A pick leaves no end without a sample that had one.
  prove earlier.samples.black() is none or fixed.samples.black() is not none
  prove earlier.samples.white() is none or fixed.samples.white() is not none
  as_from_corners(fixed, ends_of(earlier))
}

proof fn removal_keeps_corners(earlier: Adjustment, index: Size) {
  require is_rebuilt(earlier, all_corners) and index < earlier.samples.all.size
  claim if without_sample(earlier, index) returns fixed { is_rebuilt(fixed, all_corners) }

  fixed = without_sample(earlier, index)
  ends_are_corners(earlier)
  as_from_corners(fixed, ends_without(earlier, earlier.samples.all[index].kind))
}

spec fn has_free_ends_in_corners(held: Samples, ends: ByChannel<Ends>) -> Bool {
  every channel: Channel {
    (held.black() is not none or ends.get(channel).start == corners.start)
      and (held.white() is not none or ends.get(channel).end == corners.end)
  }
}

proof fn ends_are_corners(curves: Adjustment) {
  require is_rebuilt(curves, all_corners)
  claim has_free_ends_in_corners(curves.samples, ends_of(curves))
}

proof fn as_from_corners(curves: Adjustment, old_ends: ByChannel<Ends>) {
  require is_rebuilt(curves, old_ends) and has_free_ends_in_corners(curves.samples, old_ends)
  claim is_rebuilt(curves, all_corners)

  prove all_expected_ends(curves.samples, old_ends)
    == all_expected_ends(curves.samples, all_corners)
}
