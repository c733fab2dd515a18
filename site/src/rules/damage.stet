// Which pixels an adjustment has damaged, found from its tables and the picture before and after.
// This is the fast code. Its claims check it against definitions/damage.stet.
import ./adjustment { Table, Tables }
import ./color { ByChannel, Channel, Level, all_levels, black, by_channel, level_count, white }
import ./picture { Picture }

part definitions/damage
part guarantees/damage
part proofs/damage

// A step of this many levels shows as an edge in a smooth gradient.
const visible_step = 3

// A table with just one output loses shadows if that's below this, and otherwise blows highlights.
const middle_gray = 128

// Detail is crushed where this many of a scene's tones share an output.
const crushing_merge = 5

pub table Damage | bit: u8 {
  shadows        | 1
  highlights     | 2
  banding        | 4
  crushed_detail | 8
}

// Some kinds of damage, as their bits.
type DamageSet = u8

fn includes(found: DamageSet, kind: Damage) -> Bool { (found & kind.bit) != 0 }

fn only_if(is_damaged: Bool, kind: Damage) -> DamageSet {
  if is_damaged { kind.bit } else { 0 }
}

// The damage that each of a picture's pixels has.
pub data Marks { bits: List<DamageSet> }

pub fn Marks.has(self, kind: Damage, index: Size) -> Bool {
  require index < @bits.size
  claim never panics

  includes(@bits[index], kind)
}

pub fn Marks.count(self, kind: Damage) -> Int {
  claim result == range_list(0, @bits.size).count(index => @has(kind, index))

  @bits.count(found => includes(found, kind))
}

pub fn mark(before: Picture, tables: Tables, after: Picture) -> Marks {
  proved require after == before.adjusted(tables)
  claim never panics
  claim terminates
  claim result.bits.size == before.pixel_count()
  claim every kind: Damage {
    every index in 0..before.pixel_count() {
      result.has(kind, index) == has_damage(before, tables, kind, index)
    }
  }

  // The code goes by places in a plane and the adjusted pixels, and the claim by rows and tables.
  prove every index in 0..before.pixel_count() {
    is_banded(before, after, index) == is_on_band_edge(before, tables, index)
  }

  levels = by_channel(channel => damage_by_level(before.planes.get(channel), tables.get(channel)))
  bits = List.filled_by(before.pixel_count(), index => {
    red = levels.red[before.planes.red[index]]
    green = levels.green[before.planes.green[index]]
    blue = levels.blue[before.planes.blue[index]]
    pixel_damage(red, green, blue, is_banded(before, after, index))
  })

  Marks { bits }
}

// A pixel has the damage of all three of its levels, but if it's clipped it isn't also crushed.
inline fn pixel_damage(
  red: DamageSet,
  green: DamageSet,
  blue: DamageSet,
  has_banding: Bool,
) -> DamageSet {
  claim every kind: Damage {
    is_found = includes(red, kind) or includes(green, kind) or includes(blue, kind)
    includes(result, kind) == match kind {
      :shadows | :highlights => is_found
      :banding => is_found or has_banding
      :crushed_detail =>
        is_found and not includes(result, :shadows) and not includes(result, :highlights)
    }
  }

  found = red | green | blue | only_if(has_banding, :banding)
  is_clipped = includes(found, :shadows) or includes(found, :highlights)
  found & ~only_if(is_clipped, :crushed_detail)
}

// Clipping and crushing are decided once for each level, and only looked up for each pixel.
fn damage_by_level(plane: [Level], table: Table) -> List<DamageSet> {
  claim result.size == level_count
  claim every was: Level { includes(result[was], :shadows) == loses_shadows(table, was) }
  claim every was: Level {
    includes(result[was], :highlights) == blows_highlights(table, was)
  }

  claim every was: Level { not includes(result[was], :banding) }
  claim every was: Level {
    includes(result[was], :crushed_detail) == crushes_detail(plane, table, was)
  }

  (floor, ceiling) = clipping_outputs(table)
  is_used = used_levels(plane)
  List.filled_by(level_count, was => {
    now = table.outputs[was]
    has_detail = black < was < white
    merged = all_levels.count(level => is_used[level] and table.outputs[level] == now)
    only_if(has_detail and now != was and now == floor, :shadows)
      | only_if(has_detail and now != was and now == ceiling, :highlights)
      | only_if(has_detail and merged >= crushing_merge, :crushed_detail)
  })
}

// The outputs at which shadows are lost and highlights are blown. They're black and white, unless
// the table has gone flat short of those.
fn clipping_outputs(table: Table) -> (Level, Level) {
  lowest = table.outputs.min() else panic("a table has 256 outputs")
  highest = table.outputs.max() else panic("a table has 256 outputs")
  flattens_shadows = is_shared(table, lowest) and (lowest < highest or lowest < middle_gray)
  flattens_highlights = is_shared(table, highest) and (lowest < highest or highest >= middle_gray)
  (if flattens_shadows { lowest } else { black }, if flattens_highlights { highest } else { white })
}

// Whether two or more inputs give that output.
fn is_shared(table: Table, output: Level) -> Bool {
  table.outputs.find(output) != table.outputs.find_last(output)
}

// This runs on every frame of a drag, and is quicker than a histogram.
fn used_levels(plane: [Level]) -> [Bool; level_count] {
  claim every level: Level { result[level] == plane.has(level) }

  var is_used = [false; level_count]
  for level in plane { is_used[level] = true }
  is_used
}

// A pixel is banded if a band ends just to its right or just below it.
inline fn is_banded(before: Picture, after: Picture, index: Size) -> Bool {
  ends_band(before, after, index, before.width)
    or (ends_band(before, after, index, 1) and 0 < index % before.width < before.width - 2)
}

// A band ends where a step of one level has become visible, with flat color on both sides of it. In
// a texture, such as rock, the same step goes unnoticed.
inline fn ends_band(before: Picture, after: Picture, index: Size, stride: Size) -> Bool {
  next = index + stride
  index >= stride
    and next + stride < before.pixel_count()
    and step_between(after, index, next) >= visible_step
    and step_between(before, index, next) == 1
    and step_between(before, index - stride, index) == 0
    and step_between(before, next, next + stride) == 0
}

inline fn step_between(image: Picture, one: Int, other: Int) -> Int {
  red = step_in(image.planes.red, one, other)
  green = step_in(image.planes.green, one, other)
  max(red, max(green, step_in(image.planes.blue, one, other)))
}

fn step_in(plane: [Level], one: Int, other: Int) -> Int { (Int(plane[one]) - plane[other]).abs() }
