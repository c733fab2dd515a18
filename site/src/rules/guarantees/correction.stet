// What's proved about picks and removals, beyond the claims on each.
part of correction

// While the color curves' ends are in their corners, a pick never takes a gray darker than its
// darkest channel or brighter than its brightest. So one that was gray already keeps its level.
pub proof fn keeps_brightness(curves: Adjustment, picked: Sample, gray: Sample) {
  require ends_of(curves) == all_corners

  spec darkest = min(gray.color.red, min(gray.color.green, gray.color.blue))
  spec brightest = max(gray.color.red, max(gray.color.green, gray.color.blue))
  claim if with_sample(curves, picked) returns fixed {
    if fixed.samples.all.has(gray) and fixed.samples.all.all(sample => sample.kind == :gray) {
      darkest <= fixed.green.output(gray.color.green) <= brightest
    }
  }

  if curves.samples.refuses(picked) { return }
  fixed = with_sample(curves, picked)
  if not fixed.samples.all.has(gray) or not fixed.samples.all.all(sample => sample.kind == :gray) {
    return
  }

  prove all_expected_ends(fixed.samples, all_corners) == all_corners
  gives_expected_output(fixed.green, fixed.samples, all_corners, :green, gray)
  prove every level: Level { on_line(corners.start, corners.end, level) == level }
}

// Versions of an adjustment that start from straight curves, and follow by picks and removals
// alone.
pub spec fn is_way(versions: [Adjustment]) -> Bool {
  versions.first() == Adjustment {}
    and every at in 1..versions.size { is_step(versions[at - 1], versions[at]) }
}

spec fn is_step(earlier: Adjustment, later: Adjustment) -> Bool {
  is_pick = any picked: Sample {
    with_sample(earlier, picked) returns _ and with_sample(earlier, picked) == later
  }

  is_pick or any index in 0..earlier.samples.all.size {
    without_sample(earlier, index) returns _ and without_sample(earlier, index) == later
  }
}

// The same samples give the same curves, whatever came and went on the way.
pub proof fn forgets_the_way(one: [Adjustment], other: [Adjustment]) {
  require is_way(one) and is_way(other)

  spec curves = one[one.size - 1]
  spec same = other[other.size - 1]

  require every sample: Sample {
    curves.samples.all.has(sample) == same.samples.all.has(sample)
  }

  claim curves == same

  keeps_corners(one, one.size - 1)
  keeps_corners(other, other.size - 1)
  samples.has_one_order(curves.samples, same.samples)

  // Both were rebuilt from the corners, and that can go only one way.
  expected_points_are_unique(curves.red.points, same.red.points, curves.samples, :red)
  expected_points_are_unique(curves.green.points, same.green.points, curves.samples, :green)
  expected_points_are_unique(curves.blue.points, same.blue.points, curves.samples, :blue)
}
