// Pixels as a canvas wants them, with four bytes each. This runs as Wasm.
import ../rules/color { ByChannel, Color }
import ../rules/damage { Damage, Marks }
import ../rules/picture { Picture }

// These match the swatches in costs.css.
table ink_for(kind: Damage) -> Color {
  :shadows        => ByChannel { red: 45, green: 110, blue: 255 }
  :highlights     => ByChannel { red: 255, green: 50, blue: 50 }
  :banding        => ByChannel { red: 70, green: 255, blue: 150 }
  :crushed_detail => ByChannel { red: 255, green: 178, blue: 87 }
}

export fn of_picture(shown: Picture) -> List<u8> {
  claim result.size == 4 * shown.pixel_count()
  claim every index in 0..shown.pixel_count() {
    result[4 * index] == shown.planes.red[index]
      and result[4 * index + 1] == shown.planes.green[index]
      and result[4 * index + 2] == shown.planes.blue[index]
      and result[4 * index + 3] == 255
  }

  var bytes = List.filled(4 * shown.pixel_count(), u8(0))
  for index in 0..shown.pixel_count() { set_pixel(edit bytes, index, shown.pixel(index)) }
  bytes
}

// It's transparent wherever a pixel has none of those `kinds` of damage.
export fn of_marks(marks: Marks, kinds: [Damage]) -> List<u8> {
  claim result.size == 4 * marks.bits.size
  claim every index in 0..marks.bits.size {
    is_inked = any kind in kinds { marks.has(kind, index) }
    result[4 * index + 3] == if is_inked { 255 } else { 0 }
  }

  var bytes = List.filled(4 * marks.bits.size, u8(0))

  // Banding goes on first, so that it doesn't hide the others.
  if kinds.has(:banding) { add_ink(edit bytes, marks, :banding) }
  if kinds.has(:crushed_detail) { add_ink(edit bytes, marks, :crushed_detail) }
  if kinds.has(:highlights) { add_ink(edit bytes, marks, :highlights) }
  if kinds.has(:shadows) { add_ink(edit bytes, marks, :shadows) }
  bytes
}

fn add_ink(edit bytes: [u8], marks: Marks, kind: Damage) {
  require bytes.size == 4 * marks.bits.size
  claim every at in 0..marks.bits.size {
    bytes[4 * at + 3] == if marks.has(kind, at) { 255 } else { old bytes[4 * at + 3] }
  }

  ink = ink_for(kind)
  for index in 0..marks.bits.size {
    if marks.has(kind, index) { set_pixel(edit bytes, index, ink) }
  }
}

inline fn set_pixel(edit bytes: [u8], index: Size, ink: Color) {
  bytes[4 * index] = ink.red
  bytes[4 * index + 1] = ink.green
  bytes[4 * index + 2] = ink.blue
  bytes[4 * index + 3] = 255
}

expect of_marks(Marks { bits: [1, 6] }, [:highlights, :banding]) == [0, 0, 0, 0, 255, 50, 50, 255]
