part of damage

proof fn finds_band_edges(before: Picture, tables: Tables, after: Picture, index: Size) {
  require after == before.adjusted(tables) and index < before.pixel_count()
  claim is_banded(before, after, index) == is_on_band_edge(before, tables, index)

  y = index / before.width
  prove (1 <= y) == (before.width <= index)
  prove (y < before.height - 2) == (index + 2 * before.width < before.pixel_count())
  finds_bands(before, tables, after, index, 1)
  finds_bands(before, tables, after, index, before.width)
}

proof fn finds_bands(before: Picture, tables: Tables, after: Picture, index: Size, stride: Size) {
  require after == before.adjusted(tables)
  claim ends_band(before, after, index, stride)
    == (stride <= index
      and index + 2 * stride < before.pixel_count()
      and are_two_bands(before, tables, index, stride))
}

proof fn finds_steep_step(scene: Picture, tables: Tables, index: Size, stride: Size) {
  claim if stride <= index
      and index + 2 * stride < scene.pixel_count()
      and are_two_bands(scene, tables, index, stride) {
    any channel: Channel { not is_gentle(tables.get(channel)) }
  }
}
