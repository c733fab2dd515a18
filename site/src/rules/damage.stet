// Which pixels an adjustment has damaged, found from its tables and the picture before and after.
// This is the fast code. Its claims check it against definitions/damage.stet.
import ./adjustment { Table, Tables }
import ./color { ByChannel, Channel, Level, all_levels, black, by_channel, level_count, white }
import ./picture { Picture }

part definitions/damage
part guarantees/damage
part proofs/damage

// A step of this many levels shows as an edge in a smooth gradient.
const visible_step = 3

// A table with just one output loses shadows if that's below this, and otherwise blows highlights.
const middle_gray = 128

// Detail is crushed where this many of a scene's tones share an output.
const crushing_merge = 5

pub table Damage | bit: u8 {
  shadows        | 1
  highlights     | 2
  banding        | 4
  crushed_detail | 8
}

// For each pixel, or each input of a table, the bits of the damage that it has.
pub data Marks { bits: List<u8> }

pub fn Marks.has(self, kind: Damage, index: Size) -> Bool {
  require index < @bits.size
  claim never panics

  (@bits[index] & kind.bit) != 0
}

pub fn Marks.count(self, kind: Damage) -> Int {
  claim result == range_list(0, @bits.size).count(index => @has(kind, index))

  @bits.count(bits => (bits & kind.bit) != 0)
}

pub fn mark(before: Picture, tables: Tables, after: Picture) -> Marks {
  proved require after == before.adjusted(tables)
  claim never panics
  claim terminates
  claim result.bits.size == before.pixel_count()
  claim every kind: Damage {
    every index in 0..before.pixel_count() {
      result.has(kind, index) == has_damage(before, tables, kind, index)
    }
  }

  // The code goes by places in a plane and the adjusted pixels, and the claim by rows and tables.
  prove every index in 0..before.pixel_count() {
    is_banded(before, after, index) == is_on_band_edge(before, tables, index)
  }

  levels = by_channel(channel => damaged_levels(before.planes.get(channel), tables.get(channel)))
  Marks {
    bits: List.filled_by(before.pixel_count(), index => bits_at(levels, before, after, index)),
  }
}

// Clipping and crushing are decided once for each level, and only looked up for each pixel.
fn damaged_levels(plane: [Level], table: Table) -> Marks {
  claim result.bits.size == level_count
  claim every was: Level { result.has(:shadows, was) == loses_shadows(table, was) }
  claim every was: Level { result.has(:highlights, was) == blows_highlights(table, was) }
  claim every was: Level { not result.has(:banding, was) }
  claim every was: Level {
    result.has(:crushed_detail, was) == crushes_detail(plane, table, was)
  }

  clipped = clipped_levels(table)
  is_used = used_levels(plane)
  bits = List.filled_by(level_count, was => {
    now = table.outputs[was]
    merged = all_levels.count(level => is_used[level] and table.outputs[level] == now)
    clipped.bits[was] | bit_if(black < was < white and merged >= crushing_merge, :crushed_detail)
  })

  Marks { bits }
}

// This runs on every frame of a drag, and is quicker than a histogram.
fn used_levels(plane: [Level]) -> [Bool; level_count] {
  claim every level: Level { result[level] == plane.has(level) }

  var is_used = [false; level_count]
  for level in plane { is_used[level] = true }
  is_used
}

fn clipped_levels(table: Table) -> Marks {
  claim result.bits.size == level_count
  claim every was: Level { result.has(:shadows, was) == loses_shadows(table, was) }
  claim every was: Level { result.has(:highlights, was) == blows_highlights(table, was) }
  claim every was: Level {
    not result.has(:banding, was) and not result.has(:crushed_detail, was)
  }

  lowest = table.outputs.min() else panic("a table has 256 outputs")
  highest = table.outputs.max() else panic("a table has 256 outputs")
  flattens_shadows = is_shared(table, lowest) and (lowest < highest or lowest < middle_gray)
  flattens_highlights = is_shared(table, highest) and (lowest < highest or highest >= middle_gray)
  floor = if flattens_shadows { lowest } else { black }
  ceiling = if flattens_highlights { highest } else { white }

  bits = List.filled_by(level_count, was => {
    now = table.outputs[was]
    can_clip = black < was < white and now != was
    bit_if(can_clip and now == floor, :shadows) | bit_if(can_clip and now == ceiling, :highlights)
  })

  Marks { bits }
}

// Whether two or more inputs give that output.
fn is_shared(table: Table, output: Level) -> Bool {
  table.outputs.find(output) != table.outputs.find_last(output)
}

inline fn bits_at(levels: ByChannel<Marks>, before: Picture, after: Picture, index: Size) -> u8 {
  red = levels.red.bits[before.planes.red[index]]
  green = levels.green.bits[before.planes.green[index]]
  blue = levels.blue.bits[before.planes.blue[index]]
  uncrushed_if_clipped(joined(red, green, blue, is_banded(before, after, index)))
}

// A pixel that's clipped in any channel isn't also counted as crushed.
inline fn uncrushed_if_clipped(bits: u8) -> u8 {
  claim every kind: Damage {
    was_clipped = (bits & Damage.shadows.bit) != 0 or (bits & Damage.highlights.bit) != 0
    ((result & kind.bit) != 0)
      == ((bits & kind.bit) != 0 and not (kind == :crushed_detail and was_clipped))
  }

  is_clipped = (bits & (Damage.shadows.bit | Damage.highlights.bit)) != 0
  bits & ~bit_if(is_clipped, :crushed_detail)
}

inline fn joined(red: u8, green: u8, blue: u8, has_banding: Bool) -> u8 {
  claim every kind: Damage {
    ((result & kind.bit) != 0)
      == ((red & kind.bit) != 0
        or (green & kind.bit) != 0
        or (blue & kind.bit) != 0
        or (kind == :banding and has_banding))
  }

  red | green | blue | bit_if(has_banding, :banding)
}

fn bit_if(is_damaged: Bool, kind: Damage) -> u8 {
  if is_damaged { kind.bit } else { 0 }
}

// A pixel is banded if a band ends just to its right or just below it.
inline fn is_banded(before: Picture, after: Picture, index: Size) -> Bool {
  ends_band(before, after, index, before.width)
    or (ends_band(before, after, index, 1) and 0 < index % before.width < before.width - 2)
}

// A band ends where a step of one level has become visible, with flat color on both sides of it. In
// a texture, such as rock, the same step goes unnoticed.
inline fn ends_band(before: Picture, after: Picture, index: Size, stride: Size) -> Bool {
  next = index + stride
  index >= stride
    and next + stride < before.pixel_count()
    and step_between(after, index, next) >= visible_step
    and step_between(before, index, next) == 1
    and step_between(before, index - stride, index) == 0
    and step_between(before, next, next + stride) == 0
}

inline fn step_between(image: Picture, one: Int, other: Int) -> Int {
  red = step_in(image.planes.red, one, other)
  green = step_in(image.planes.green, one, other)
  max(red, max(green, step_in(image.planes.blue, one, other)))
}

fn step_in(plane: [Level], one: Int, other: Int) -> Int { (Int(plane[one]) - plane[other]).abs() }
