// How many pixels have each level, in one channel.
import ./adjustment { Adjustment, CurveName, curve_of }
import ./color { ByChannel, Channel, Level, all_levels, by_channel, level_count }
import ./curve { Curve }
import ./picture { Picture }

// No list is longer than this, so adding up a few histograms can't overflow.
const max_total = 1 << 56

pub data Histogram { counts: List<Int> }
  where counts.size == level_count and counts.all(count => count >= 0) and counts.sum() <= max_total

pub fn Histogram.of(plane: [Level]) -> Histogram {
  claim result.counts.sum() == plane.size
  claim every level: Level { result.counts[level] == plane.count(other => other == level) }

  var counts = List.filled(level_count, 0)
  for level in plane { counts[level] += 1 }
  Histogram { counts }
}

pub fn Histogram.has(self, level: Level) -> Bool { @counts[level] > 0 }

// The levels that are in use.
pub fn Histogram.tones(self) -> List<Level> {
  claim every level: Level { result.has(level) == (@counts[level] > 0) }
  claim result.all_distinct(level => level)

  proof color.lists_each_level_once()
  all_levels.filter(level => @has(level))
}

pub fn of_picture(picture: Picture) -> ByChannel<Histogram> {
  // The counts always add up to the number of pixels.
  claim every channel: Channel { result.get(channel).counts.sum() == picture.pixel_count() }
  claim every channel: Channel {
    every level: Level {
      result.get(channel).counts[level]
        == picture.planes.get(channel).count(other => other == level)
    }
  }

  claim never panics

  by_channel(channel => Histogram.of(picture.planes.get(channel)))
}

// The counts that go into a curve. The master gets all three channels, as their curves leave them.
pub fn arriving_at(name: CurveName, curves: Adjustment, scene: ByChannel<Histogram>) -> List<Int> {
  claim never panics
  claim result.size == level_count
  claim match name {
    :red => result == scene.red.counts
    :green => result == scene.green.counts
    :blue => result == scene.blue.counts
    :master =>
      result.sum() == scene.red.counts.sum() + scene.green.counts.sum() + scene.blue.counts.sum()
  }

  claim if name == :master {
    every level: Level {
      result[level]
        == scene.red.sent_to(level, curves.red)
          + scene.green.sent_to(level, curves.green)
          + scene.blue.sent_to(level, curves.blue)
    }
  }

  if Channel.all.first_where(channel => curve_of(channel) == name) is some(own) {
    return scene.get(own).counts
  }

  var counts = List.filled(level_count, 0)
  add_through(edit counts, scene.red, curves.red)
  add_through(edit counts, scene.green, curves.green)
  add_through(edit counts, scene.blue, curves.blue)
  counts
}

fn add_through(edit counts: List<Int>, scene: Histogram, own: Curve) {
  require counts.size == level_count
  proved require counts.sum() <= 2 * max_total and every count in counts { count >= 0 }
  claim never panics
  claim every count in counts { count >= 0 }
  claim counts.size == level_count and counts.sum() == old counts.sum() + scene.counts.sum()
  claim every level: Level {
    counts[level] == old counts[level] + scene.sent_to(level, own)
  }

  for input in 0..level_count {
    invariant every count in counts { count >= 0 }
    invariant counts.sum() == old counts.sum() + scene.counts[..input].sum()
    invariant every level: Level {
      counts[level]
        == old counts[level] + range_list(0, input)
          .sum(at => if own.output(u8(at)) == level { scene.counts[at] } else { 0 })
    }

    counts[own.output(u8(input))] += scene.counts[input]
  }
}

// How many of the pixels that curve takes to that level.
spec fn Histogram.sent_to(self, level: Level, own: Curve) -> Int {
  range_list(0, level_count).sum(at => if own.output(u8(at)) == level { @counts[at] } else { 0 })
}

// The histogram behind a color's curve adds up to the number of pixels. The master's has each pixel
// once for each channel.
pub proof fn graph_counts_every_pixel(name: CurveName, curves: Adjustment, scene: Picture) {
  claim arriving_at(name, curves, of_picture(scene)).sum()
    == (if name == :master { 3 } else { 1 }) * scene.pixel_count()
}
