// Which pixels an adjustment has damaged, found by comparing the picture before and after it.
import ./adjustment { Tables }
import ./color { Channel, Level, black, white }
import ./picture { Picture }

// A step of this many levels shows as an edge in a smooth gradient.
pub const visible_step = 3

pub type Damage = shadows | highlights | banding

// For each kind of damage, whether each pixel has it.
pub data Marks { shadows: List<Bool>, highlights: List<Bool>, banding: List<Bool> }

pub fn Marks.get(self, kind: Damage) -> [Bool] {
  match kind {
    :shadows => @shadows
    :highlights => @highlights
    :banding => @banding
  }
}

pub fn Marks.count(self, kind: Damage) -> Int { @get(kind).count(is_marked => is_marked) }

pub fn mark(before: Picture, after: Picture) -> Marks {
  require before.pixel_count() == after.pixel_count()
  claim every kind: Damage { result.get(kind).size == before.pixel_count() }
  claim every index in 0..before.pixel_count() {
    result.shadows[index] == was_clipped_to(black, before, after, index)
      and result.highlights[index] == was_clipped_to(white, before, after, index)
  }

  Marks {
    shadows: newly_clipped(black, before, after),
    highlights: newly_clipped(white, before, after),
    banding: newly_banded(before, after),
  }
}

// A channel that was already at either end had no detail to lose, so it doesn't count.
spec fn was_clipped_to(end: Level, before: Picture, after: Picture, index: Int) -> Bool {
  any channel: Channel {
    black < before.planes.get(channel)[index] < white and after.planes.get(channel)[index] == end
  }
}

fn newly_clipped(end: Level, before: Picture, after: Picture) -> List<Bool> {
  (was, now) = (before.planes, after.planes)
  List.filled_by(before.pixel_count(), index => {
    clips(end, was.red[index], now.red[index])
      or clips(end, was.green[index], now.green[index])
      or clips(end, was.blue[index], now.blue[index])
  })
}

fn clips(end: Level, was: Level, now: Level) -> Bool {
  now == end and was != black and was != white
}

// A pixel is on the edge of a band if it has been torn from the one to its right or below it.
fn newly_banded(before: Picture, after: Picture) -> List<Bool> {
  (width, count) = (before.width, before.pixel_count())
  List.filled_by(count, index => {
    ((index + 1) % width != 0 and is_torn(before, after, index, index + 1))
      or (index + width < count and is_torn(before, after, index, index + width))
  })
}

fn is_torn(before: Picture, after: Picture, one: Int, other: Int) -> Bool {
  step_between(before, one, other) == 1 and step_between(after, one, other) >= visible_step
}

fn step_between(image: Picture, one: Int, other: Int) -> Int {
  red = step_in(image.planes.red, one, other)
  green = step_in(image.planes.green, one, other)
  max(red, max(green, step_in(image.planes.blue, one, other)))
}

fn step_in(plane: [Level], one: Int, other: Int) -> Int { (Int(plane[one]) - plane[other]).abs() }

// However dark or bright a pixel is, it's never called clipped if the adjustment left it alone.
pub proof fn spares_untouched_pixels(scene: Picture, tables: Tables, index: Size) {
  require index < scene.pixel_count()
  require scene.adjusted(tables).pixel(index) == scene.pixel(index)
  claim if mark(scene, scene.adjusted(tables)) returns marks {
    not marks.shadows[index] and not marks.highlights[index]
  }
}
