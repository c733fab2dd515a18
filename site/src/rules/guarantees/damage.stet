// What's proved about the marks, beyond their definitions: what they never miss or blame wrongly.
part of damage

// However dark or bright a pixel is, it's never called clipped if the adjustment left it alone.
pub proof fn spares_untouched_pixels(scene: Picture, tables: Tables, index: Size) {
  require index < scene.pixel_count()
  require scene.adjusted(tables).pixel(index) == scene.pixel(index)

  spec marks = mark(scene, tables, scene.adjusted(tables))
  claim not marks.has(:shadows, index) and not marks.has(:highlights, index)
}

// A channel that's taken to black or white is always marked, whatever else its table does.
pub proof fn marks_new_black_and_white(
  scene: Picture,
  tables: Tables,
  channel: Channel,
  index: Size,
) {
  require index < scene.pixel_count()
  require black < scene.planes.get(channel)[index] < white

  spec now = scene.adjusted(tables).planes.get(channel)[index]
  spec marks = mark(scene, tables, scene.adjusted(tables))
  claim if now == black { marks.has(:shadows, index) }
  claim if now == white { marks.has(:highlights, index) }
}

// Detail never vanishes unmarked into the darkest or brightest that a channel can be. If two pixels
// could be told apart, and are now both there, at least one is marked.
pub proof fn marks_flattened_detail(
  scene: Picture,
  tables: Tables,
  channel: Channel,
  one: Size,
  other: Size,
) {
  require one < scene.pixel_count() and other < scene.pixel_count()
  require black < scene.planes.get(channel)[one] < scene.planes.get(channel)[other] < white

  spec now = scene.adjusted(tables).planes.get(channel)
  spec outputs = tables.get(channel).outputs

  require now[one] == now[other]
  require outputs.min() == now[one] or outputs.max() == now[one]

  spec marks = mark(scene, tables, scene.adjusted(tables))
  claim any index in [one, other] { marks.has(:shadows, index) or marks.has(:highlights, index) }
}

pub proof fn never_both_clipped_and_crushed(scene: Picture, tables: Tables, index: Size) {
  require index < scene.pixel_count()

  spec marks = mark(scene, tables, scene.adjusted(tables))
  claim if marks.has(:shadows, index) or marks.has(:highlights, index) {
    not marks.has(:crushed_detail, index)
  }
}

// Detail never vanishes unmarked anywhere else, either. If five pixels could all be told apart in a
// channel, and now none can, each that wasn't black or white there is marked as clipped or crushed.
pub proof fn marks_merged_detail(
  scene: Picture,
  tables: Tables,
  channel: Channel,
  pixels: [Size],
  index: Size,
) {
  require pixels.size == 5 and pixels.has(index)
  require every other in pixels { other < scene.pixel_count() }

  spec was = scene.planes.get(channel)
  spec now = scene.adjusted(tables).planes.get(channel)

  require black < was[index] < white and pixels.all_distinct(other => was[other])
  require every other in pixels { now[other] == now[index] }

  spec marks = mark(scene, tables, scene.adjusted(tables))
  claim marks.has(:shadows, index)
    or marks.has(:highlights, index)
    or marks.has(:crushed_detail, index)

  counts_merged_pixels(was, tables.get(channel), pixels, was[index])
}

// Nothing is called crushed while all the levels that the scene uses can still be told apart.
pub proof fn spares_distinct_tones(scene: Picture, tables: Tables, index: Size) {
  require index < scene.pixel_count()
  require every channel: Channel { keeps_apart(scene.planes.get(channel), tables.get(channel)) }
  claim not mark(scene, tables, scene.adjusted(tables)).has(:crushed_detail, index)

  crushes_nothing_kept_apart(scene.planes.red, tables.red, index)
  crushes_nothing_kept_apart(scene.planes.green, tables.green, index)
  crushes_nothing_kept_apart(scene.planes.blue, tables.blue, index)
}

spec fn keeps_apart(plane: [Level], table: Table) -> Bool {
  every one in plane {
    every other in plane { one == other or table.outputs[one] != table.outputs[other] }
  }
}

// Only a steep table is blamed for banding. So one that changes nothing, lowers the contrast or
// doubles it never is, whatever edges the scene has.
pub proof fn spares_gentle_tables(scene: Picture, tables: Tables, index: Size) {
  require index < scene.pixel_count()
  require every channel: Channel { is_gentle(tables.get(channel)) }
  claim not mark(scene, tables, scene.adjusted(tables)).has(:banding, index)

  finds_steep_step(scene, tables, index, 1)
  finds_steep_step(scene, tables, index, scene.width)
}

spec fn is_gentle(table: Table) -> Bool {
  every input in 1..level_count {
    (Int(table.outputs[input]) - table.outputs[input - 1]).abs() <= 2
  }
}
