part of ease

proof fn progress_grows(ease: Ease, earlier: Distance, later: Distance) {
  require earlier <= later <= ease.width
  claim ease.progress(earlier) <= ease.progress(later)
  decreases later

  if earlier < later {
    progress_grows(ease, earlier, later - 1)
    one_step_grows(ease, later - 1)
  }
}

// A step's gain is linear in the two inner control values, so it's least where each of those is 0
// or `steepest`. The gain isn't negative at any of those four corners.
proof fn one_step_grows(ease: Ease, step: Distance) {
  require step < ease.width
  claim ease.progress(step) <= ease.progress(step + 1)

  t = step
  u = ease.width - step - 1
  first = 3 * (u * u - 2 * u * t - t)
  second = 3 * (2 * u * t + u - t * t)
  last = 3 * t * t + 3 * t + 1

  // This is the gain.
  prove ease.progress(step + 1) - ease.progress(step)
    == ease.start * first + (steepest - ease.end) * second + steepest * last

  // The tightest corner is where both ends are steepest, and there the gain comes from a square.
  prove first + last == 3 * (u - t) * (u - t) + 1
  corners_suffice(ease.start, steepest - ease.end, first, second, last)
}

proof fn corners_suffice(a: Int, b: Int, first: Int, second: Int, last: Int) {
  require 0 <= a <= steepest and 0 <= b <= steepest
  require last >= 0 and first + last >= 0 and second + last >= 0 and first + second + last >= 0
  claim a * first + b * second + steepest * last >= 0
}

proof fn share_grows(height: Distance, less: Progress, more: Progress, whole: Progress) {
  require less <= more <= whole and whole > 0
  claim share_of(height, less, whole) <= share_of(height, more, whole)
}

proof fn cancels(part: Int, whole: Int, scale: Int) {
  require part >= 0 and whole > 0 and scale > 0
  claim (part * scale) / (whole * scale) == part / whole
}
