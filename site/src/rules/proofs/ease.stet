part of ease

proof fn progress_grows(ease: Ease, earlier: Distance, later: Distance) {
  require earlier <= later <= ease.width
  claim ease.progress(earlier) <= ease.progress(later)
  decreases later

  if earlier < later {
    progress_grows(ease, earlier, later - 1)
    one_step_grows(ease, later - 1)
  }
}

// A step's gain is linear in the two inner control values, so it's least where each of those is 0
// or `steepest`. The gain isn't negative at any of those four corners.
proof fn one_step_grows(ease: Ease, step: Distance) {
  require step < ease.width
  claim ease.progress(step) <= ease.progress(step + 1)

  t = step
  u = ease.width - step - 1
  first = 3 * (u * u - 2 * u * t - t)
  second = 3 * (2 * u * t + u - t * t)
  last = 3 * t * t + 3 * t + 1

  // This is the gain.
  prove ease.progress(step + 1) - ease.progress(step)
    == ease.start * first + (steepest - ease.end) * second + steepest * last

  // The tightest corner is where both ends are steepest, and there the gain comes from a square.
  prove first + last == 3 * (u - t) * (u - t) + 1
  corners_suffice(ease.start, steepest - ease.end, first, second, last)
}

proof fn corners_suffice(a: Int, b: Int, first: Int, second: Int, last: Int) {
  require 0 <= a <= steepest and 0 <= b <= steepest
  require last >= 0 and first + last >= 0 and second + last >= 0 and first + second + last >= 0
  claim a * first + b * second + steepest * last >= 0
}

proof fn share_grows(height: Distance, less: Progress, more: Progress, whole: Progress) {
  require less <= more <= whole and whole > 0
  claim share_of(height, less, whole) <= share_of(height, more, whole)
}

proof fn cancels(part: Int, whole: Int, scale: Int) {
  require part >= 0 and whole > 0 and scale > 0
  claim (part * scale) / (whole * scale) == part / whole
}

proof fn bows_a_little(ease: Ease, step: Distance) {
  require ease.is_nearly_straight() and step <= ease.width

  spec scale = steepest * ease.width * ease.width
  claim ease.progress(ease.width) == scale * ease.width
  claim 2 * (ease.height * ease.progress(step) - scale * ease.height * step).abs()
    <= scale * ease.width

  left = ease.width - step
  (early, late) = (ease.height * (ease.start - straight), ease.height * (straight - ease.end))
  lean = early * left + late * step

  // This is how far the cubic is above its straight line.
  prove ease.height * ease.progress(step) - scale * ease.height * step == 3 * left * step * lean
  blend_is_small(ease.width, step, early, late, 4 * straight)
  prove 4 * left * step <= ease.width * ease.width
  product_is_small(4 * left * step, ease.width * ease.width, lean, 2 * straight * ease.width)
}

proof fn product_is_small(one: Int, most: Int, other: Int, other_most: Int) {
  require 0 <= one <= most and other.abs() <= other_most
  claim (one * other).abs() <= most * other_most
}

// A blend of two errors is no larger than they are.
proof fn blend_is_small(width: Int, step: Int, first: Int, last: Int, most: Int) {
  require 0 <= step <= width and 2 * first.abs() <= most and 2 * last.abs() <= most
  claim 2 * (first * (width - step) + last * step).abs() <= most * width
}

// The cubic and the line are each within half a level of the chord, so they round to within one.
proof fn round_alike(up: Int, cubic: Int, scale: Int, chord: Int, run: Int, line: Int, width: Int) {
  require up >= 0 and cubic >= 0 and line >= 0 and scale > 0 and run > 0 and width > 0
  require 2 * (cubic - scale * chord).abs() <= scale * run
  require 2 * ((up * run + chord) * width - line * run).abs() <= width * run
  claim (
    up + (2 * cubic + scale * run) / (2 * scale * run) - (2 * line + width) / (2 * width)
  ).abs() <= 1

  one = (2 * cubic + scale * run) / (2 * scale * run)
  prove (one - 1) * run <= chord < (one + 1) * run
}
