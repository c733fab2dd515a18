part of damage

proof fn finds_steep_step(scene: Picture, tables: Tables, index: Size, stride: Size) {
  claim if stride <= index
      and index + 2 * stride < scene.pixel_count()
      and are_two_bands(scene, tables, index, stride) {
    any channel: Channel { not is_gentle(tables.get(channel)) }
  }
}
