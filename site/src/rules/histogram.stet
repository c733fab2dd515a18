// How many pixels have each level, in one channel.
import ./adjustment { Adjustment, CurveName, curve_of }
import ./color { ByChannel, Channel, Level, all_levels, by_channel, level_count }
import ./picture { Picture }

pub data Histogram { counts: List<Int> } where counts.size == level_count

pub fn Histogram.of(plane: [Level]) -> Histogram {
  claim result.counts.sum() == plane.size
  claim every level: Level { result.counts[level] == plane.count(other => other == level) }

  var counts = List.filled(level_count, 0)
  for level in plane { counts[level] += 1 }
  Histogram { counts }
}

pub fn Histogram.has(self, level: Level) -> Bool { @counts[level] > 0 }

// How many different levels are in use.
pub fn Histogram.tone_count(self) -> Int { @counts.count(count => count > 0) }

pub fn of_picture(picture: Picture) -> ByChannel<Histogram> {
  // The counts always add up to the number of pixels.
  claim every channel: Channel { result.get(channel).counts.sum() == picture.pixel_count() }

  by_channel(channel => Histogram.of(picture.planes.get(channel)))
}

// The counts that go into a curve. The master gets all three channels, as their curves leave them.
pub fn arriving_at(name: CurveName, curves: Adjustment, scene: ByChannel<Histogram>) -> List<Int> {
  if Channel.all.first_where(channel => curve_of(channel) == name) is some(own) {
    return scene.get(own).counts
  }

  var counts = List.filled(level_count, 0)
  for channel in Channel.all {
    for level in all_levels {
      counts[curves.curve(curve_of(channel)).output(level)] += scene.get(channel).counts[level]
    }
  }

  counts
}
