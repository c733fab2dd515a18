// Which pixels an adjustment has damaged, found from its tables and the picture before and after.
import ./adjustment { Table, Tables }
import ./color { ByChannel, Channel, Level, all_levels, black, by_channel, level_count, white }
import ./picture { Picture }

part proofs/damage

// A step of this many levels shows as an edge in a smooth gradient.
const visible_step = 3

// A table with just one output loses shadows if that's below this, and otherwise blows highlights.
const middle_gray = 128

// Detail is crushed where this many of a scene's tones share an output.
const crushing_merge = 5

pub table Damage | bit: u8 {
  shadows        | 1
  highlights     | 2
  banding        | 4
  crushed        | 8
}

// For each pixel, or each input of a table, the bits of the damage that it has.
pub data Marks { bits: List<u8> }

pub fn Marks.has(self, kind: Damage, index: Size) -> Bool {
  require index < @bits.size
  claim never panics

  (@bits[index] & kind.bit) != 0
}

pub fn Marks.count(self, kind: Damage) -> Int {
  claim result == range_list(0, @bits.size).count(index => @has(kind, index))

  @bits.count(bits => (bits & kind.bit) != 0)
}

pub fn mark(before: Picture, tables: Tables, after: Picture) -> Marks {
  proved require after == before.adjusted(tables)
  claim never panics
  claim terminates
  claim result.bits.size == before.pixel_count()
  claim every kind: Damage {
    every index in 0..before.pixel_count() {
      result.has(kind, index) == has_damage(before, tables, kind, index)
    }
  }

  // The code goes by places in a plane and the adjusted pixels, and the claim by rows and tables.
  prove every index in 0..before.pixel_count() {
    is_banded(before, after, index) == is_on_band_edge(before, tables, index)
  }

  levels = by_channel(channel => damaged_levels(before.planes.get(channel), tables.get(channel)))
  Marks {
    bits: List.filled_by(before.pixel_count(), index => bits_at(levels, before, after, index)),
  }
}

// What each kind of damage means, as README.md gives it.
pub spec fn has_damage(scene: Picture, tables: Tables, kind: Damage, index: Int) -> Bool {
  require 0 <= index < scene.pixel_count()

  is_lost = any channel: Channel {
    loses_shadows(tables.get(channel), scene.planes.get(channel)[index])
  }

  is_blown = any channel: Channel {
    blows_highlights(tables.get(channel), scene.planes.get(channel)[index])
  }

  match kind {
    :shadows => is_lost
    :highlights => is_blown
    :banding => is_on_band_edge(scene, tables, index)
    :crushed => not is_lost and not is_blown and any channel: Channel {
      plane = scene.planes.get(channel)
      crushes_detail(plane, tables.get(channel), plane[index])
    }
  }
}

// A level that was already at either end had no detail to lose, so it doesn't count.
spec fn loses_shadows(table: Table, was: Level) -> Bool {
  now = table.outputs[was]
  is_lowest = every input: Level { now <= table.outputs[input] }
  is_dark_end = is_lowest and (now <= 127 or not has_one_output(table))
  black < was < white and (now == black or (is_dark_end and is_moved_and_merged(table, was)))
}

spec fn blows_highlights(table: Table, was: Level) -> Bool {
  now = table.outputs[was]
  is_highest = every input: Level { now >= table.outputs[input] }
  is_bright_end = is_highest and (now > 127 or not has_one_output(table))
  black < was < white and (now == white or (is_bright_end and is_moved_and_merged(table, was)))
}

spec fn is_moved_and_merged(table: Table, was: Level) -> Bool {
  now = table.outputs[was]
  now != was and any other: Level { other != was and table.outputs[other] == now }
}

spec fn has_one_output(table: Table) -> Bool {
  every input: Level { table.outputs[input] == table.outputs[black] }
}

// Black and white can be among the five levels, though they have no detail of their own to lose.
spec fn crushes_detail(plane: [Level], table: Table, was: Level) -> Bool {
  now = table.outputs[was]
  black < was < white
    and all_levels.count(level => plane.has(level) and table.outputs[level] == now) >= 5
}

// The pixel that counts is the one to the left of the edge, or above it. Both bands have to be in
// its own row, or its own column.
spec fn is_on_band_edge(scene: Picture, tables: Tables, index: Int) -> Bool {
  require 0 <= index < scene.pixel_count()

  (x, y) = (index % scene.width, index / scene.width)
  (1 <= x < scene.width - 2 and are_two_bands(scene, tables, index, 1))
    or (1 <= y < scene.height - 2 and are_two_bands(scene, tables, index, scene.width))
}

// Four pixels in a line, with the second at `index`, were two flat runs one level apart, and are
// now three or more.
spec fn are_two_bands(scene: Picture, tables: Tables, index: Int, stride: Int) -> Bool {
  require 0 <= stride <= index and index + 2 * stride < scene.pixel_count()

  next = index + stride
  was_smooth = every channel: Channel {
    was = scene.planes.get(channel)
    was[index - stride] == was[index]
      and was[next] == was[next + stride]
      and (Int(was[index]) - was[next]).abs() <= 1
  }

  was_smooth and any channel: Channel {
    (was, outputs) = (scene.planes.get(channel), tables.get(channel).outputs)
    (Int(outputs[was[index]]) - outputs[was[next]]).abs() >= 3
  }
}

// Clipping and crushing are decided once for each level, and only looked up for each pixel.
fn damaged_levels(plane: [Level], table: Table) -> Marks {
  claim result.bits.size == level_count
  claim every was: Level { result.has(:shadows, was) == loses_shadows(table, was) }
  claim every was: Level { result.has(:highlights, was) == blows_highlights(table, was) }
  claim every was: Level { not result.has(:banding, was) }
  claim every was: Level {
    result.has(:crushed, was) == crushes_detail(plane, table, was)
  }

  clipped = clipped_levels(table)
  is_used = used_levels(plane)
  bits = List.filled_by(level_count, was => {
    now = table.outputs[was]
    merged = all_levels.count(level => is_used[level] and table.outputs[level] == now)
    clipped.bits[was] | bit_if(black < was < white and merged >= crushing_merge, :crushed)
  })

  Marks { bits }
}

// This runs on every frame of a drag, and is quicker than a histogram.
fn used_levels(plane: [Level]) -> [Bool; level_count] {
  claim every level: Level { result[level] == plane.has(level) }

  var is_used = [false; level_count]
  for level in plane { is_used[level] = true }
  is_used
}

fn clipped_levels(table: Table) -> Marks {
  claim result.bits.size == level_count
  claim every was: Level { result.has(:shadows, was) == loses_shadows(table, was) }
  claim every was: Level { result.has(:highlights, was) == blows_highlights(table, was) }
  claim every was: Level {
    not result.has(:banding, was) and not result.has(:crushed, was)
  }

  lowest = table.outputs.min() else panic("a table has 256 outputs")
  highest = table.outputs.max() else panic("a table has 256 outputs")
  flattens_shadows = is_shared(table, lowest) and (lowest < highest or lowest < middle_gray)
  flattens_highlights = is_shared(table, highest) and (lowest < highest or highest >= middle_gray)
  floor = if flattens_shadows { lowest } else { black }
  ceiling = if flattens_highlights { highest } else { white }

  bits = List.filled_by(level_count, was => {
    now = table.outputs[was]
    can_clip = black < was < white and now != was
    bit_if(can_clip and now == floor, :shadows) | bit_if(can_clip and now == ceiling, :highlights)
  })

  Marks { bits }
}

// Whether two or more inputs give that output.
fn is_shared(table: Table, output: Level) -> Bool {
  table.outputs.find(output) != table.outputs.find_last(output)
}

inline fn bits_at(levels: ByChannel<Marks>, before: Picture, after: Picture, index: Size) -> u8 {
  red = levels.red.bits[before.planes.red[index]]
  green = levels.green.bits[before.planes.green[index]]
  blue = levels.blue.bits[before.planes.blue[index]]
  uncrushed_if_clipped(joined(red, green, blue, is_banded(before, after, index)))
}

// A pixel that's clipped in any channel isn't also counted as crushed.
inline fn uncrushed_if_clipped(bits: u8) -> u8 {
  claim every kind: Damage {
    was_clipped = (bits & Damage.shadows.bit) != 0 or (bits & Damage.highlights.bit) != 0
    ((result & kind.bit) != 0)
      == ((bits & kind.bit) != 0 and not (kind == :crushed and was_clipped))
  }

  is_clipped = (bits & (Damage.shadows.bit | Damage.highlights.bit)) != 0
  bits & ~bit_if(is_clipped, :crushed)
}

inline fn joined(red: u8, green: u8, blue: u8, has_banding: Bool) -> u8 {
  claim every kind: Damage {
    ((result & kind.bit) != 0)
      == ((red & kind.bit) != 0
        or (green & kind.bit) != 0
        or (blue & kind.bit) != 0
        or (kind == :banding and has_banding))
  }

  red | green | blue | bit_if(has_banding, :banding)
}

fn bit_if(is_damaged: Bool, kind: Damage) -> u8 {
  if is_damaged { kind.bit } else { 0 }
}

// A pixel is banded if a band ends just to its right or just below it.
inline fn is_banded(before: Picture, after: Picture, index: Size) -> Bool {
  ends_band(before, after, index, before.width)
    or (ends_band(before, after, index, 1) and 0 < index % before.width < before.width - 2)
}

// A band ends where a step of one level has become visible, with flat color on both sides of it. In
// a texture, such as rock, the same step goes unnoticed.
inline fn ends_band(before: Picture, after: Picture, index: Size, stride: Size) -> Bool {
  next = index + stride
  index >= stride
    and next + stride < before.pixel_count()
    and step_between(after, index, next) >= visible_step
    and step_between(before, index, next) == 1
    and step_between(before, index - stride, index) == 0
    and step_between(before, next, next + stride) == 0
}

inline fn step_between(image: Picture, one: Int, other: Int) -> Int {
  red = step_in(image.planes.red, one, other)
  green = step_in(image.planes.green, one, other)
  max(red, max(green, step_in(image.planes.blue, one, other)))
}

fn step_in(plane: [Level], one: Int, other: Int) -> Int { (Int(plane[one]) - plane[other]).abs() }

// However dark or bright a pixel is, it's never called clipped if the adjustment left it alone.
pub proof fn spares_untouched_pixels(scene: Picture, tables: Tables, index: Size) {
  require index < scene.pixel_count()
  require scene.adjusted(tables).pixel(index) == scene.pixel(index)

  spec marks = mark(scene, tables, scene.adjusted(tables))
  claim not marks.has(:shadows, index) and not marks.has(:highlights, index)
}

// A channel that's taken to black or white is always marked, whatever else its table does.
pub proof fn marks_new_black_and_white(
  scene: Picture,
  tables: Tables,
  channel: Channel,
  index: Size,
) {
  require index < scene.pixel_count()
  require black < scene.planes.get(channel)[index] < white

  spec now = scene.adjusted(tables).planes.get(channel)[index]
  spec marks = mark(scene, tables, scene.adjusted(tables))
  claim if now == black { marks.has(:shadows, index) }
  claim if now == white { marks.has(:highlights, index) }
}

// Detail never vanishes unmarked into the darkest or brightest that a channel can be. If two pixels
// could be told apart, and are now both there, at least one is marked.
pub proof fn marks_flattened_detail(
  scene: Picture,
  tables: Tables,
  channel: Channel,
  one: Size,
  other: Size,
) {
  require one < scene.pixel_count() and other < scene.pixel_count()
  require black < scene.planes.get(channel)[one] < scene.planes.get(channel)[other] < white

  spec now = scene.adjusted(tables).planes.get(channel)
  spec outputs = tables.get(channel).outputs

  require now[one] == now[other]
  require outputs.min() == now[one] or outputs.max() == now[one]

  spec marks = mark(scene, tables, scene.adjusted(tables))
  claim any index in [one, other] { marks.has(:shadows, index) or marks.has(:highlights, index) }
}

pub proof fn never_both_clipped_and_crushed(scene: Picture, tables: Tables, index: Size) {
  require index < scene.pixel_count()

  spec marks = mark(scene, tables, scene.adjusted(tables))
  claim if marks.has(:shadows, index) or marks.has(:highlights, index) {
    not marks.has(:crushed, index)
  }
}

// Detail never vanishes unmarked anywhere else, either. If five pixels could all be told apart in a
// channel, and now none can, each that wasn't black or white there is marked as clipped or crushed.
pub proof fn marks_merged_detail(
  scene: Picture,
  tables: Tables,
  channel: Channel,
  pixels: [Size],
  index: Size,
) {
  require pixels.size == 5 and pixels.has(index)
  require every other in pixels { other < scene.pixel_count() }

  spec was = scene.planes.get(channel)
  spec now = scene.adjusted(tables).planes.get(channel)

  require black < was[index] < white and pixels.all_distinct(other => was[other])
  require every other in pixels { now[other] == now[index] }

  spec marks = mark(scene, tables, scene.adjusted(tables))
  claim marks.has(:shadows, index) or marks.has(:highlights, index) or marks.has(:crushed, index)

  counts_merged_pixels(was, tables.get(channel), pixels, was[index])
}

// Nothing is called crushed while all the levels that the scene uses can still be told apart.
pub proof fn spares_distinct_tones(scene: Picture, tables: Tables, index: Size) {
  require index < scene.pixel_count()
  require every channel: Channel { keeps_apart(scene.planes.get(channel), tables.get(channel)) }
  claim not mark(scene, tables, scene.adjusted(tables)).has(:crushed, index)

  crushes_nothing_kept_apart(scene.planes.red, tables.red, index)
  crushes_nothing_kept_apart(scene.planes.green, tables.green, index)
  crushes_nothing_kept_apart(scene.planes.blue, tables.blue, index)
}

spec fn keeps_apart(plane: [Level], table: Table) -> Bool {
  every one in plane {
    every other in plane { one == other or table.outputs[one] != table.outputs[other] }
  }
}

// Only a steep table is blamed for banding. So one that changes nothing, lowers the contrast or
// doubles it never is, whatever edges the scene has.
pub proof fn spares_gentle_tables(scene: Picture, tables: Tables, index: Size) {
  require index < scene.pixel_count()
  require every channel: Channel { is_gentle(tables.get(channel)) }
  claim not mark(scene, tables, scene.adjusted(tables)).has(:banding, index)

  finds_steep_step(scene, tables, index, 1)
  finds_steep_step(scene, tables, index, scene.width)
}

spec fn is_gentle(table: Table) -> Bool {
  every input in 1..level_count {
    (Int(table.outputs[input]) - table.outputs[input - 1]).abs() <= 2
  }
}
