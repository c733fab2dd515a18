part of damage

proof fn finds_steep_step(scene: Picture, tables: Tables, index: Size, stride: Size) {
  claim if stride <= index
      and index + 2 * stride < scene.pixel_count()
      and are_two_bands(scene, tables, index, stride) {
    any channel: Channel { not is_gentle(tables.get(channel)) }
  }
}

proof fn counts_merged_pixels(plane: [Level], table: Table, pixels: [Size], was: Level) {
  require every at in pixels {
    at < plane.size and table.outputs[plane[at]] == table.outputs[was]
  }

  require pixels.size == 5 and pixels.all_distinct(at => plane[at]) and black < was < white
  claim crushes_detail(plane, table, was)

  color.lists_each_level_once()
  merged =
    all_levels.filter(level => plane.has(level) and table.outputs[level] == table.outputs[was])
  pigeonhole(pixels, at => plane[at], merged)
}

proof fn crushes_nothing_kept_apart(plane: [Level], table: Table, index: Size) {
  require index < plane.size and keeps_apart(plane, table)
  claim not crushes_detail(plane, table, plane[index])

  color.lists_each_level_once()
  now = table.outputs[plane[index]]
  merged = all_levels.filter(level => plane.has(level) and table.outputs[level] == now)
  pigeonhole(merged, level => level, [plane[index]])
}
