// The cubic that carries a curve from one point to the next. It's worked out in whole numbers, so
// no rounding error can put a dip in it.
part proofs/ease

// How steep an end of the cubic is, in thousandths of the straight line between its two points.
// Anything over three times as steep could overshoot.
pub type Steepness = Int where 0 <= it <= steepest

pub const straight = 1000
pub const steepest = 3 * straight

// A distance between two levels.
pub type Distance = Int where 0 <= it <= 255

type Progress = Int where 0 <= it <= 1 << 40

pub data Ease { width: Distance, height: Distance, start: Steepness, end: Steepness }
  where width > 0

// How much of its height the cubic has climbed after `step` levels, to the nearest level.
pub fn Ease.climbed(self, step: Distance) -> Distance {
  require step <= @width
  claim result <= @height
  claim if step == 0 { result == 0 }
  claim if step == @width { result == @height }
  claim never panics

  proof progress_grows(self, step, @width)
  share_of(@height, @progress(step), @progress(@width))
}

// A Bézier curve that goes from 0 to `steepest`, multiplied by the cube of the width.
fn Ease.progress(self, step: Distance) -> Progress {
  require step <= @width
  claim if step == 0 { result == 0 }
  claim if step == @width { result > 0 }
  claim never panics

  left = @width - step
  3 * @start * left * left * step
    + 3 * (steepest - @end) * left * step * step
    + steepest * step * step * step
}

fn share_of(height: Distance, done: Progress, whole: Progress) -> Distance {
  require done <= whole and whole > 0
  claim result <= height
  claim if done == 0 { result == 0 }
  claim if done == whole { result == height }
  claim never panics

  (2 * height * done + whole) / (2 * whole)
}

pub proof fn never_slips_back(ease: Ease, earlier: Distance, later: Distance) {
  require earlier <= later <= ease.width
  claim ease.climbed(earlier) <= ease.climbed(later)

  progress_grows(ease, earlier, later)
  progress_grows(ease, later, ease.width)
  share_grows(ease.height, ease.progress(earlier), ease.progress(later), ease.progress(ease.width))
}

// With both ends as steep as the straight line, it's that line, to the nearest level.
pub proof fn stays_straight(ease: Ease, step: Distance) {
  require ease.start == straight and ease.end == straight and step <= ease.width
  claim ease.climbed(step) == (2 * ease.height * step + ease.width) / (2 * ease.width)

  scale = steepest * ease.width * ease.width
  prove ease.progress(step) == scale * step and ease.progress(ease.width) == scale * ease.width
  cancels(2 * ease.height * step + ease.width, 2 * ease.width, scale)
}

// Such a cubic is never more than half a level from the straight line.
pub spec fn Ease.is_nearly_straight(self) -> Bool {
  @height * (@start - straight).abs() <= 2 * straight
    and @height * (@end - straight).abs() <= 2 * straight
}

// Say that a cubic starts `across` and `up` from the foot of a line that's `width` by `height`. If
// it's nearly straight, and its ends are within half a level of the line, it stays within one.
pub proof fn stays_near_line(
  ease: Ease,
  step: Distance,
  across: Distance,
  up: Distance,
  width: Distance,
  height: Distance,
) {
  require ease.is_nearly_straight() and step <= ease.width and width > 0

  spec start_error = up * width - height * across
  spec end_error = (up + ease.height) * width - height * (across + ease.width)

  require 2 * start_error.abs() <= width and 2 * end_error.abs() <= width

  spec line = height * (across + step)
  claim (up + ease.climbed(step) - (2 * line + width) / (2 * width)).abs() <= 1

  bows_a_little(ease, step)
  chord = ease.height * step
  scale = steepest * ease.width * ease.width
  round_alike(up, ease.height * ease.progress(step), scale, chord, ease.width, line, width)
}
