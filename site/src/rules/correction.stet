// Taking out a color cast, given pixels in the scene that should have been black, gray or white.
// This is the code. Its claims check it against definitions/correction.stet, where a function whose
// name has "expected" in it says what one of these has to give.
import ./adjustment { Adjustment, curve_of, look_up }
import ./color { ByChannel, Channel, Color, Level, black, by_channel, is_neutral, white }
import ./curve { Curve, Point, on_line }
import ./samples { Kind, Refusal, Sample, Samples, max_grays }
import ./strength { Strength, full_strength }

part definitions/correction
part guarantees/correction
part proofs/correction

pub fn with_sample(curves: Adjustment, picked: Sample) -> Adjustment fails Refusal {
  claim fails == curves.samples.refuses(picked)
  claim if fails reason { curves.samples.is_reason(reason, picked) }
  claim if succeeds { result.samples.is_after_pick(curves.samples, picked) }
  claim if succeeds { is_balanced(result) and result.master == curves.master }
  claim if succeeds { is_rebuilt(result, ends_of(curves)) }
  claim if succeeds { keeps_strength_if_it_can(result, curves.strength) }
  claim never panics

  var held = copy curves.samples
  held.add(picked)
  faded_if_neutral(rebuilt(curves.master, held, ends_of(curves)), curves.strength)
}

pub fn without_sample(curves: Adjustment, index: Size) -> Adjustment {
  require index < curves.samples.all.size
  claim result.samples.all == curves.samples.all[..index] + curves.samples.all[index + 1..]
  claim is_balanced(result) and result.master == curves.master
  claim is_rebuilt(result, ends_without(curves, curves.samples.all[index].kind))
  claim keeps_strength_if_it_can(result, curves.strength)
  claim never panics

  var held = copy curves.samples
  held.remove(index)
  ends = ends_without(curves, curves.samples.all[index].kind)
  faded_if_neutral(rebuilt(curves.master, held, ends), curves.strength)
}

// A curve's first and last points.
data Ends { start: Point, end: Point } where start.input < end.input

const corners = Ends { start: Point(black, black), end: Point(white, white) }
const all_corners = ByChannel { red: corners, green: corners, blue: corners }

fn ends_of(curves: Adjustment) -> ByChannel<Ends> {
  claim every channel: Channel {
    points = curves.curve(curve_of(channel)).points
    result.get(channel).start == points[0] and result.get(channel).end == points[points.size - 1]
  }

  by_channel(channel => {
    own = curves.curve(curve_of(channel))
    Ends { start: own.first(), end: own.last() }
  })
}

fn ends_without(curves: Adjustment, removed: Kind) -> ByChannel<Ends> {
  // Removing the black or the white sends that end to its corner.
  claim every channel: Channel {
    (old_ends, new_ends) = (ends_of(curves).get(channel), result.get(channel))
    new_ends.start == (if removed == :black { Point(0, 0) } else { old_ends.start })
      and new_ends.end == (if removed == :white { Point(255, 255) } else { old_ends.end })
  }

  ends = ends_of(curves)
  by_channel(channel => match removed {
    :black => Ends { ..ends.get(channel), start: corners.start }
    :gray => ends.get(channel)
    :white => Ends { ..ends.get(channel), end: corners.end }
  })
}

// Step 1 of "How samples set the curves" in README.md. The black and the white each set an end.
fn sampled_ends(held: Samples, old_ends: Ends, channel: Channel) -> Ends {
  claim result == expected_ends(held, old_ends, channel)
  claim never panics

  first = held.black().map(sample => Point(sample.color.get(channel), black))
  last = held.white().map(sample => Point(sample.color.get(channel), white))
  match (first, last) {
    (some(start), some(end)) => Ends { start, end }
    (some(start), none) => Ends { start, end: old_ends.end_after([start]) }
    (none, some(end)) => Ends { start: old_ends.start_before([end]), end }
    (none, none) => old_ends
  }
}

// Step 2. Each gray gets a point between those ends.
fn points_in_all_channels(held: Samples, old_ends: ByChannel<Ends>) -> ByChannel<List<Point>> {
  claim are_expected_points(result.red, held, old_ends, :red)
  claim are_expected_points(result.green, held, old_ends, :green)
  claim are_expected_points(result.blue, held, old_ends, :blue)
  claim (all_rise(result.red) and all_rise(result.green) and all_rise(result.blue))
    == would_rise(held, old_ends)
  claim never panics

  by_channel(channel => points_in_channel(held, old_ends, channel))
}

fn points_in_channel(held: Samples, old_ends: ByChannel<Ends>, channel: Channel) -> List<Point> {
  claim are_expected_points(result, held, old_ends, channel)
  claim all_rise(result)
    == if held.all.is_empty() {
      old_ends.get(channel).start.output < old_ends.get(channel).end.output
    } else {
      would_rise(held, old_ends)
    }

  claim never panics

  ends = by_channel(each_channel => sampled_ends(held, old_ends.get(each_channel), each_channel))
  pins = held.grays().map(gray => Point(gray.color.get(channel), matching_gray(ends, gray.color)))
  points = [ends.get(channel).start_before(pins)] + pins + [ends.get(channel).end_after(pins)]
  proof only_grays_can_fall(points, held, old_ends, channel)
  points
}

// An end that's in the way of a new point goes back to its corner.
fn Ends.start_before(self, pins: [Point]) -> Point {
  if pins.all(pin => is_before(@start, pin)) { @start } else { corners.start }
}

fn Ends.end_after(self, pins: [Point]) -> Point {
  if pins.all(pin => is_before(pin, @end)) { @end } else { corners.end }
}

// The gray that's as bright as the curves' ends alone would make the sample, by Rec. 601's weights.
fn matching_gray(ends: ByChannel<Ends>, sample: Color) -> Level {
  claim black < result < white
  claim result == expected_gray(ends, sample)
  claim never panics

  seen = by_channel(channel => between_ends(ends.get(channel), sample.get(channel)))
  u8(((299 * seen.red + 587 * seen.green + 114 * seen.blue + 500) / 1000).clamp(1, 254))
}

fn between_ends(ends: Ends, input: Level) -> Int {
  claim result == on_line(ends.start, ends.end, input) and black <= result <= white
  claim never panics

  line = Curve.through([ends.start, ends.end])
  proof curve.two_points_make_a_line(line, input)
  line.output(input)
}

// Step 3. If those points don't rise, it starts again from the corners.
fn rebuilt(master: Curve, held: Samples, old_ends: ByChannel<Ends>) -> Adjustment {
  claim result.master == master and result.samples == held and result.strength == full_strength
  claim is_rebuilt(result, old_ends)
  claim is_balanced(result)
  claim never panics

  var points = points_in_all_channels(held, old_ends)
  if not (all_rise(points.red) and all_rise(points.green) and all_rise(points.blue)) {
    points = points_in_all_channels(held, all_corners)
    proof corners_always_rise(held)
  }

  fixed = Adjustment {
    master,
    red: rising_through(points.red),
    green: rising_through(points.green),
    blue: rising_through(points.blue),
    samples: held,
  }

  prove is_rebuilt(fixed, old_ends)
  proof comes_out_neutral(fixed, if would_rise(held, old_ends) { old_ends } else { all_corners })
  fixed
}

// A rebuilt curve has its two ends, and a point for each gray.
fn rising_through(points: [Point]) -> Curve {
  require 2 <= points.size <= 2 + max_grays and all_rise(points)
  claim result.points == points and result.has_rising_points()
  claim never panics

  Curve.through(points)
}

fn all_rise(points: [Point]) -> Bool {
  claim result == every at in 1..points.size { is_before(points[at - 1], points[at]) }

  for at in 1..points.size {
    if not is_before(points[at - 1], points[at]) { return false }
  }

  true
}

fn is_before(one: Point, other: Point) -> Bool {
  one.input < other.input and one.output < other.output
}

// Fading lets some of a cast back in, and a pick or removal has to leave every sample neutral.
fn faded_if_neutral(fixed: Adjustment, old_strength: Strength) -> Adjustment {
  eased = Adjustment { ..fixed, strength: old_strength }
  tables = eased.tables()
  is_still_neutral = fixed.samples.all.all(sample => is_neutral(look_up(tables, sample.color)))
  if is_still_neutral { eased } else { fixed }
}
