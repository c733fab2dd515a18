// What damage.stet is checked against. It follows README.md, and none of it is ever run.
part of damage

// What each kind of damage means.
pub spec fn has_damage(scene: Picture, tables: Tables, kind: Damage, index: Int) -> Bool {
  require 0 <= index < scene.pixel_count()

  is_lost = any channel: Channel {
    loses_shadows(tables.get(channel), scene.planes.get(channel)[index])
  }

  is_blown = any channel: Channel {
    blows_highlights(tables.get(channel), scene.planes.get(channel)[index])
  }

  match kind {
    :shadows => is_lost
    :highlights => is_blown
    :banding => is_on_band_edge(scene, tables, index)
    :crushed_detail => not is_lost and not is_blown and any channel: Channel {
      plane = scene.planes.get(channel)
      crushes_detail(plane, tables.get(channel), plane[index])
    }
  }
}

// A level that was already at either end had no detail to lose, so it doesn't count.
spec fn loses_shadows(table: Table, was: Level) -> Bool {
  now = table.outputs[was]
  is_lowest = every input: Level { now <= table.outputs[input] }
  is_dark_end = is_lowest and (now <= 127 or not has_one_output(table))
  black < was < white and (now == black or (is_dark_end and is_moved_and_merged(table, was)))
}

spec fn blows_highlights(table: Table, was: Level) -> Bool {
  now = table.outputs[was]
  is_highest = every input: Level { now >= table.outputs[input] }
  is_bright_end = is_highest and (now > 127 or not has_one_output(table))
  black < was < white and (now == white or (is_bright_end and is_moved_and_merged(table, was)))
}

spec fn is_moved_and_merged(table: Table, was: Level) -> Bool {
  now = table.outputs[was]
  now != was and any other: Level { other != was and table.outputs[other] == now }
}

spec fn has_one_output(table: Table) -> Bool {
  every input: Level { table.outputs[input] == table.outputs[black] }
}

// Black and white can be among the five levels, though they have no detail of their own to lose.
spec fn crushes_detail(plane: [Level], table: Table, was: Level) -> Bool {
  now = table.outputs[was]
  black < was < white
    and all_levels.count(level => plane.has(level) and table.outputs[level] == now) >= 5
}

// The pixel that counts is the one to the left of the edge, or above it. Both bands have to be in
// its own row, or its own column.
spec fn is_on_band_edge(scene: Picture, tables: Tables, index: Int) -> Bool {
  require 0 <= index < scene.pixel_count()

  (x, y) = (index % scene.width, index / scene.width)
  (1 <= x < scene.width - 2 and are_two_bands(scene, tables, index, 1))
    or (1 <= y < scene.height - 2 and are_two_bands(scene, tables, index, scene.width))
}

// Four pixels in a line, with the second at `index`, were two flat runs one level apart, and are
// now three or more.
spec fn are_two_bands(scene: Picture, tables: Tables, index: Int, stride: Int) -> Bool {
  require 0 <= stride <= index and index + 2 * stride < scene.pixel_count()

  next = index + stride
  was_smooth = every channel: Channel {
    was = scene.planes.get(channel)
    was[index - stride] == was[index]
      and was[next] == was[next + stride]
      and (Int(was[index]) - was[next]).abs() <= 1
  }

  was_smooth and any channel: Channel {
    (was, outputs) = (scene.planes.get(channel), tables.get(channel).outputs)
    (Int(outputs[was[index]]) - outputs[was[next]]).abs() >= 3
  }
}
