test "a pixel gets the ink of its first kind of damage that's switched on" {
  (has_shadows, has_highlights, has_banding, is_crushed) =
    (each(false, true), each(false, true), each(false, true), each(false, true))
  bits = u8(Int(has_shadows) + 2 * Int(has_highlights) + 4 * Int(has_banding) + 8 * Int(is_crushed))
  var kinds = List<Damage>()
  for kind in Damage.all {
    if each(false, true) { kinds.push(kind) }
  }

  ink: List<u8> = if has_shadows and kinds.has(:shadows) {
    [45, 110, 255, 255]
  } else if has_highlights and kinds.has(:highlights) {
    [255, 50, 50, 255]
  } else if is_crushed and kinds.has(:crushed_detail) {
    [255, 178, 87, 255]
  } else if has_banding and kinds.has(:banding) {
    [70, 255, 150, 255]
  } else {
    [0, 0, 0, 0]
  }

  expect of_marks(Marks { bits: [bits] }, kinds) == ink
  expect of_marks(Marks { bits: [bits] }, kinds.reversed()) == ink
}
