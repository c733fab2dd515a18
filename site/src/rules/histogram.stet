// How many pixels have each level, in one channel.
import ./color { ByChannel, Channel, Level, by_channel, level_count }
import ./picture { Picture }

pub type Histogram { pub readonly counts: List<Int> }
  claim @counts.size == level_count

pub fn Histogram.of(plane: [Level]) -> Histogram {
  claim result.counts.sum() == plane.size
  claim every level: Level { result.counts[level] == plane.count(other => other == level) }

  var counts = List.filled(level_count, 0)
  for level in plane { counts[level] += 1 }
  Histogram { counts }
}

pub fn Histogram.has(self, level: Level) -> Bool { @counts[level] > 0 }

// How many different levels are in use.
pub fn Histogram.tone_count(self) -> Int { @counts.count(count => count > 0) }

pub fn of_picture(picture: Picture) -> ByChannel<Histogram> {
  // The counts always add up to the number of pixels.
  claim every channel: Channel { result.get(channel).counts.sum() == picture.pixel_count() }

  by_channel(channel => Histogram.of(picture.planes.get(channel)))
}
