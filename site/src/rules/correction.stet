// Taking out a color cast, given pixels in the scene that should have been black, gray or white.
import ./adjustment { Adjustment, curve_of, look_up }
import ./color { ByChannel, Channel, Color, Level, black, by_channel, is_neutral, white }
import ./curve { Curve, Point, on_line }
import ./samples { Kind, Refusal, Sample, Samples }
import ./strength { Strength, full_strength }

part proofs/correction

pub fn with_sample(curves: Adjustment, picked: Sample) -> Adjustment fails Refusal {
  claim fails == curves.samples.refuses(picked)
  claim if fails reason { curves.samples.is_reason(reason, picked) }
  claim if succeeds { result.samples.is_after_pick(curves.samples, picked) }
  claim if succeeds { is_balanced(result) and result.master == curves.master }
  claim if succeeds { is_rebuilt(result, ends_of(curves)) }
  claim if succeeds { keeps_strength_if_it_can(result, curves.strength) }
  claim never panics

  var held = copy curves.samples
  held.add(picked)
  faded_if_neutral(rebuilt(curves.master, held, ends_of(curves)), curves.strength)
}

pub fn without_sample(curves: Adjustment, index: Size) -> Adjustment {
  require index < curves.samples.all.size
  claim result.samples.all == curves.samples.all[..index] + curves.samples.all[index + 1..]
  claim is_balanced(result) and result.master == curves.master
  claim is_rebuilt(result, ends_without(curves, curves.samples.all[index].kind))
  claim keeps_strength_if_it_can(result, curves.strength)
  claim never panics

  var held = copy curves.samples
  held.remove(index)
  ends = ends_without(curves, curves.samples.all[index].kind)
  faded_if_neutral(rebuilt(curves.master, held, ends), curves.strength)
}

// Every sample comes out exactly neutral, all at once, and no color curve turns tones upside down.
pub spec fn is_balanced(curves: Adjustment) -> Bool {
  curves.samples.all.all(sample => is_neutral_in(curves, sample))
    and every channel: Channel { curves.curve(curve_of(channel)).has_rising_points() }
}

spec fn is_neutral_in(curves: Adjustment, sample: Sample) -> Bool {
  shown = look_up(curves.tables(), sample.color)
  shown.red == shown.green == shown.blue
}

// Strength stays as it was, unless a sample wouldn't be neutral there. Then it goes back to 100.
spec fn keeps_strength_if_it_can(now: Adjustment, was: Strength) -> Bool {
  can_keep =
    now.samples.all.all(sample => is_neutral_in(Adjustment { ..now, strength: was }, sample))
  now.strength == if can_keep { was } else { 100 }
}

// Fading lets some of a cast back in, and a pick or removal has to leave every sample neutral.
fn faded_if_neutral(fixed: Adjustment, was: Strength) -> Adjustment {
  eased = Adjustment { ..fixed, strength: was }
  tables = eased.tables()
  is_still_neutral = fixed.samples.all.all(sample => is_neutral(look_up(tables, sample.color)))
  if is_still_neutral { eased } else { fixed }
}

// A curve's first and last points.
data Ends { start: Point, end: Point } where start.input < end.input

const corners = Ends { start: Point(black, black), end: Point(white, white) }
const all_corners = ByChannel { red: corners, green: corners, blue: corners }

fn ends_of(curves: Adjustment) -> ByChannel<Ends> {
  claim every channel: Channel {
    points = curves.curve(curve_of(channel)).points
    result.get(channel).start == points[0] and result.get(channel).end == points[points.size - 1]
  }

  by_channel(channel => {
    own = curves.curve(curve_of(channel))
    Ends { start: own.first(), end: own.last() }
  })
}

fn ends_without(curves: Adjustment, removed: Kind) -> ByChannel<Ends> {
  // Removing the black or the white sends that end to its corner.
  claim every channel: Channel {
    (was, now) = (ends_of(curves).get(channel), result.get(channel))
    now.start == (if removed == :black { Point(0, 0) } else { was.start })
      and now.end == (if removed == :white { Point(255, 255) } else { was.end })
  }

  ends = ends_of(curves)
  by_channel(channel => match removed {
    :black => Ends { ..ends.get(channel), start: corners.start }
    :gray => ends.get(channel)
    :white => Ends { ..ends.get(channel), end: corners.end }
  })
}

fn rebuilt(master: Curve, held: Samples, was: ByChannel<Ends>) -> Adjustment {
  claim result.master == master and result.samples == held and result.strength == full_strength
  claim is_rebuilt(result, was)
  claim is_balanced(result)
  claim never panics

  var points = points_for(held, was)
  if not (all_rise(points.red) and all_rise(points.green) and all_rise(points.blue)) {
    points = points_for(held, all_corners)
    proof corners_always_rise(held)
  }

  fixed = Adjustment {
    master,
    red: rising_through(points.red),
    green: rising_through(points.green),
    blue: rising_through(points.blue),
    samples: held,
  }

  prove is_rebuilt(fixed, was)
  proof comes_out_neutral(fixed, if would_rise(held, was) { was } else { all_corners })
  fixed
}

fn rising_through(points: [Point]) -> Curve {
  require 2 <= points.size <= 6 and all_rise(points)
  claim result.points == points and result.has_rising_points()
  claim never panics

  Curve.through(points)
}

fn points_for(held: Samples, was: ByChannel<Ends>) -> ByChannel<List<Point>> {
  claim is_pinned(result.red, held, was, :red)
  claim is_pinned(result.green, held, was, :green)
  claim is_pinned(result.blue, held, was, :blue)
  claim (all_rise(result.red) and all_rise(result.green) and all_rise(result.blue))
    == would_rise(held, was)
  claim never panics

  by_channel(channel => pinned(held, was, channel))
}

fn pinned(held: Samples, was: ByChannel<Ends>, channel: Channel) -> List<Point> {
  claim is_pinned(result, held, was, channel)
  claim all_rise(result)
    == if held.all.is_empty() {
      was.get(channel).start.output < was.get(channel).end.output
    } else {
      would_rise(held, was)
    }

  claim never panics

  ends = by_channel(each_channel => moved_ends(held, was.get(each_channel), each_channel))
  pins = held.grays().map(gray => Point(gray.color.get(channel), target_for(ends, gray.color)))
  points = [ends.get(channel).start_before(pins)] + pins + [ends.get(channel).end_after(pins)]
  proof only_grays_can_fall(points, held, was, channel)
  points
}

// The black and the white each set an end.
fn moved_ends(held: Samples, was: Ends, channel: Channel) -> Ends {
  claim result == set_ends(held, was, channel)
  claim never panics

  first = held.black().map(sample => Point(sample.color.get(channel), black))
  last = held.white().map(sample => Point(sample.color.get(channel), white))
  match (first, last) {
    (some(start), some(end)) => Ends { start, end }
    (some(start), none) => Ends { start, end: was.end_after([start]) }
    (none, some(end)) => Ends { start: was.start_before([end]), end }
    (none, none) => was
  }
}

// An end that's in the way of a new point goes back to its corner.
fn Ends.start_before(self, pins: [Point]) -> Point {
  if pins.all(pin => is_before(@start, pin)) { @start } else { corners.start }
}

fn Ends.end_after(self, pins: [Point]) -> Point {
  if pins.all(pin => is_before(pin, @end)) { @end } else { corners.end }
}

// The gray that's as bright as the curves' ends alone would make the sample, by Rec. 601's weights.
fn target_for(ends: ByChannel<Ends>, sample: Color) -> Level {
  claim black < result < white
  claim result == matching_gray(ends, sample)
  claim never panics

  seen = by_channel(channel => between_ends(ends.get(channel), sample.get(channel)))
  u8(((299 * seen.red + 587 * seen.green + 114 * seen.blue + 500) / 1000).clamp(1, 254))
}

fn between_ends(ends: Ends, input: Level) -> Int {
  claim result == on_line(ends.start, ends.end, input) and black <= result <= white
  claim never panics

  line = Curve.through([ends.start, ends.end])
  proof curve.two_points_make_a_line(line, input)
  line.output(input)
}

fn all_rise(points: [Point]) -> Bool {
  claim result == every at in 1..points.size { is_before(points[at - 1], points[at]) }

  for at in 1..points.size {
    if not is_before(points[at - 1], points[at]) { return false }
  }

  true
}

fn is_before(one: Point, other: Point) -> Bool {
  one.input < other.input and one.output < other.output
}

// The three steps in README.md, under "How samples set the curves". This is the third.
spec fn is_rebuilt(now: Adjustment, was: ByChannel<Ends>) -> Bool {
  from = if would_rise(now.samples, was) { was } else { all_corners }
  is_pinned(now.red.points, now.samples, from, :red)
    and is_pinned(now.green.points, now.samples, from, :green)
    and is_pinned(now.blue.points, now.samples, from, :blue)
}

// Once there's a sample, the ends give way to it, so only the grays can fail to rise.
spec fn would_rise(held: Samples, was: ByChannel<Ends>) -> Bool {
  if held.all.is_empty() {
    return every channel: Channel { was.get(channel).start.output < was.get(channel).end.output }
  }

  (grays, ends) = (held.grays(), all_set_ends(held, was))
  every at in 1..grays.size {
    matching_gray(ends, grays[at - 1].color) < matching_gray(ends, grays[at].color)
  }
}

// The second step. Each gray has one point, and an end is kept if the curve can rise through it and
// all of those.
spec fn is_pinned(points: [Point], held: Samples, was: ByChannel<Ends>, channel: Channel) -> Bool {
  (grays, ends) = (held.grays(), all_set_ends(held, was))
  (start, end) = (ends.get(channel).start, ends.get(channel).end)
  keeps_start = every gray in grays {
    start.input < gray.color.get(channel) and start.output < matching_gray(ends, gray.color)
  }

  keeps_end = every gray in grays {
    end.input > gray.color.get(channel) and end.output > matching_gray(ends, gray.color)
  }

  points.size == grays.size + 2
    and points[0] == (if keeps_start { start } else { Point(0, 0) })
    and points[points.size - 1] == (if keeps_end { end } else { Point(255, 255) })
    and every at in 0..grays.size {
      points[at + 1].input == grays[at].color.get(channel)
        and points[at + 1].output == matching_gray(ends, grays[at].color)
    }
}

spec fn all_set_ends(held: Samples, was: ByChannel<Ends>) -> ByChannel<Ends> {
  ByChannel {
    red: set_ends(held, was.red, :red),
    green: set_ends(held, was.green, :green),
    blue: set_ends(held, was.blue, :blue),
  }
}

// The first step.
spec fn set_ends(held: Samples, was: Ends, channel: Channel) -> Ends {
  start = if held.black() is some(sample) { Point(sample.color.get(channel), 0) } else { was.start }
  end = if held.white() is some(sample) { Point(sample.color.get(channel), 255) } else { was.end }
  if start.input < end.input and start.output < end.output { return Ends { start, end } }
  if held.black() is not none { return Ends { start, end: Point(255, 255) } }
  if held.white() is not none { return Ends { start: Point(0, 0), end } }
  was
}

// The level that's nearest to the sample's brightness, after a straight line between the ends of
// each color's curve. It's never black or white.
spec fn matching_gray(ends: ByChannel<Ends>, sample: Color) -> Int {
  thousandths = 299 * on_line(ends.red.start, ends.red.end, sample.red)
    + 587 * on_line(ends.green.start, ends.green.end, sample.green)
    + 114 * on_line(ends.blue.start, ends.blue.end, sample.blue)
  min(max((thousandths + 500) / 1000, 1), 254)
}

// While the color curves' ends are in their corners, a pick never takes a gray darker than its
// darkest channel or brighter than its brightest. So one that was gray already keeps its level.
pub proof fn keeps_brightness(curves: Adjustment, picked: Sample, gray: Sample) {
  require ends_of(curves) == all_corners

  spec darkest = min(gray.color.red, min(gray.color.green, gray.color.blue))
  spec brightest = max(gray.color.red, max(gray.color.green, gray.color.blue))
  claim if with_sample(curves, picked) returns fixed {
    if fixed.samples.all.has(gray) and fixed.samples.all.all(sample => sample.kind == :gray) {
      darkest <= fixed.green.output(gray.color.green) <= brightest
    }
  }

  if curves.samples.refuses(picked) { return }
  fixed = with_sample(curves, picked)
  if not fixed.samples.all.has(gray) or not fixed.samples.all.all(sample => sample.kind == :gray) {
    return
  }

  prove all_set_ends(fixed.samples, all_corners) == all_corners
  reaches_its_target(fixed.green, fixed.samples, all_corners, :green, gray)
  prove every level: Level { on_line(corners.start, corners.end, level) == level }
}

// Versions of an adjustment that start from straight curves, and follow by picks and removals
// alone.
pub spec fn is_way(versions: [Adjustment]) -> Bool {
  versions.first() == Adjustment {}
    and every at in 1..versions.size { is_step(versions[at - 1], versions[at]) }
}

spec fn is_step(earlier: Adjustment, later: Adjustment) -> Bool {
  is_pick = any picked: Sample {
    with_sample(earlier, picked) returns _ and with_sample(earlier, picked) == later
  }

  is_pick or any index in 0..earlier.samples.all.size {
    without_sample(earlier, index) returns _ and without_sample(earlier, index) == later
  }
}

// The same samples give the same curves, whatever came and went on the way.
pub proof fn forgets_the_way(one: [Adjustment], other: [Adjustment]) {
  require is_way(one) and is_way(other)

  spec curves = one[one.size - 1]
  spec same = other[other.size - 1]

  require every sample: Sample {
    curves.samples.all.has(sample) == same.samples.all.has(sample)
  }

  claim curves == same

  keeps_corners(one, one.size - 1)
  keeps_corners(other, other.size - 1)
  samples.has_one_order(curves.samples, same.samples)

  // Both were rebuilt from the corners, and that can go only one way.
  is_pinned_one_way(curves.red.points, same.red.points, curves.samples, :red)
  is_pinned_one_way(curves.green.points, same.green.points, curves.samples, :green)
  is_pinned_one_way(curves.blue.points, same.blue.points, curves.samples, :blue)
}
