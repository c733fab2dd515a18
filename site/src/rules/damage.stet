// Which pixels an adjustment has damaged, found by comparing the picture before and after it.
import ./adjustment { Table, Tables }
import ./color { Channel, Level, black, white }
import ./picture { Picture }

// A step of this many levels shows as an edge in a smooth gradient.
const visible_step = 3

pub table Damage | bit: u8 {
  shadows        | 1
  highlights     | 2
  banding        | 4
}

// For each pixel, the bits of the damage that it has.
pub data Marks { bits: List<u8> }

pub fn Marks.has(self, kind: Damage, index: Size) -> Bool { (@bits[index] & kind.bit) != 0 }
pub fn Marks.count(self, kind: Damage) -> Int { @bits.count(bits => (bits & kind.bit) != 0) }

pub fn mark(before: Picture, tables: Tables, after: Picture) -> Marks {
  proved require after == before.adjusted(tables)
  claim result.bits.size == before.pixel_count()
  claim every index in 0..before.pixel_count() {
    result.has(:shadows, index) == any channel: Channel {
      loses_shadows(tables.get(channel), before.planes.get(channel)[index])
    }
  }

  claim every index in 0..before.pixel_count() {
    result.has(:highlights, index) == any channel: Channel {
      blows_highlights(tables.get(channel), before.planes.get(channel)[index])
    }
  }

  Marks { bits: List.filled_by(before.pixel_count(), index => bits_at(before, after, index)) }
}

// A level that was already at either end had no detail to lose, so it doesn't count.
spec fn loses_shadows(table: Table, was: Level) -> Bool {
  now = table.outputs[was]
  is_lowest = every input: Level { now <= table.outputs[input] }
  is_dark_end = is_lowest and (now <= 127 or not has_one_output(table))
  black < was < white and (now == black or (is_dark_end and is_moved_and_merged(table, was)))
}

spec fn blows_highlights(table: Table, was: Level) -> Bool {
  now = table.outputs[was]
  is_highest = every input: Level { now >= table.outputs[input] }
  is_bright_end = is_highest and (now > 127 or not has_one_output(table))
  black < was < white and (now == white or (is_bright_end and is_moved_and_merged(table, was)))
}

spec fn is_moved_and_merged(table: Table, was: Level) -> Bool {
  now = table.outputs[was]
  now != was and any other: Level { other != was and table.outputs[other] == now }
}

spec fn has_one_output(table: Table) -> Bool {
  every input: Level { table.outputs[input] == table.outputs[black] }
}

fn bits_at(before: Picture, after: Picture, index: Size) -> u8 {
  bit_if(is_newly(black, before, after, index), :shadows)
    | bit_if(is_newly(white, before, after, index), :highlights)
    | bit_if(is_banded(before, after, index), :banding)
}

fn bit_if(is_damaged: Bool, kind: Damage) -> u8 {
  if is_damaged { kind.bit } else { 0 }
}

inline fn is_newly(end: Level, before: Picture, after: Picture, index: Size) -> Bool {
  clips(end, before.planes.red[index], after.planes.red[index])
    or clips(end, before.planes.green[index], after.planes.green[index])
    or clips(end, before.planes.blue[index], after.planes.blue[index])
}

fn clips(end: Level, was: Level, now: Level) -> Bool {
  now == end and was != black and was != white
}

// A pixel is banded if a band ends just to its right or just below it.
inline fn is_banded(before: Picture, after: Picture, index: Size) -> Bool {
  ends_band(before, after, index, before.width)
    or (ends_band(before, after, index, 1) and 0 < index % before.width < before.width - 2)
}

// A band ends where a step of one level has become visible, with flat color on both sides of it. In
// a texture, such as rock, the same step goes unnoticed.
inline fn ends_band(before: Picture, after: Picture, index: Size, stride: Size) -> Bool {
  next = index + stride
  index >= stride
    and next + stride < before.pixel_count()
    and step_between(after, index, next) >= visible_step
    and step_between(before, index, next) == 1
    and step_between(before, index - stride, index) == 0
    and step_between(before, next, next + stride) == 0
}

inline fn step_between(image: Picture, one: Int, other: Int) -> Int {
  red = step_in(image.planes.red, one, other)
  green = step_in(image.planes.green, one, other)
  max(red, max(green, step_in(image.planes.blue, one, other)))
}

fn step_in(plane: [Level], one: Int, other: Int) -> Int { (Int(plane[one]) - plane[other]).abs() }

// However dark or bright a pixel is, it's never called clipped if the adjustment left it alone.
pub proof fn spares_untouched_pixels(scene: Picture, tables: Tables, index: Size) {
  require index < scene.pixel_count()
  require scene.adjusted(tables).pixel(index) == scene.pixel(index)
  claim if mark(scene, tables, scene.adjusted(tables)) returns marks {
    not marks.has(:shadows, index) and not marks.has(:highlights, index)
  }
}

// A channel that's taken to black or white is always marked, whatever else its table does.
pub proof fn marks_new_black_and_white(
  scene: Picture,
  tables: Tables,
  channel: Channel,
  index: Size,
) {
  require index < scene.pixel_count()
  require black < scene.planes.get(channel)[index] < white

  spec now = scene.adjusted(tables).planes.get(channel)[index]
  claim if mark(scene, tables, scene.adjusted(tables)) returns marks {
    (now != black or marks.has(:shadows, index)) and (now != white or marks.has(:highlights, index))
  }
}

// Detail never vanishes unmarked into the darkest or brightest that a channel can be. If two pixels
// could be told apart, and are now both there, at least one is marked.
pub proof fn marks_flattened_detail(
  scene: Picture,
  tables: Tables,
  channel: Channel,
  one: Size,
  other: Size,
) {
  require one < scene.pixel_count() and other < scene.pixel_count()
  require black < scene.planes.get(channel)[one] < scene.planes.get(channel)[other] < white

  spec now = scene.adjusted(tables).planes.get(channel)
  spec outputs = tables.get(channel).outputs

  require now[one] == now[other]
  require outputs.min() == now[one] or outputs.max() == now[one]

  claim if mark(scene, tables, scene.adjusted(tables)) returns marks {
    any index in [one, other] { marks.has(:shadows, index) or marks.has(:highlights, index) }
  }
}
