import ./fixtures { sample }

fn holding(picks: [Sample]) -> Samples {
  var held = Samples()
  for picked in picks { held.add(picked) }
  held
}

fn names(held: Samples) -> List<Text> { List.filled_by(held.all.size, index => held.name(index)) }

const shadow = sample(:gray, 48, 18, 2)
const ball = sample(:gray, 151, 112, 58)
const stripe = sample(:gray, 205, 180, 136)

test "samples are listed and numbered darkest first, in whatever order they came" {
  (darkest, brightest) = (sample(:black, 9, 0, 1), sample(:white, 255, 250, 240))
  var held = holding([ball, brightest, stripe, darkest, shadow])
  expect held.all == [darkest, shadow, ball, stripe, brightest]
  expect names(held) == ["Black", "Gray 1", "Gray 2", "Gray 3", "White"]
  held.remove(1)
  expect held.all[1] == ball and names(held) == ["Black", "Gray 1", "Gray 2", "White"]
  held.remove(0)
  expect names(held) == ["Gray 1", "Gray 2", "White"]
}

test "a new black or white replaces the old one, and needn't be in order with it" {
  kind = each(Kind.black, Kind.white)
  newer = sample(kind, 90, 100, 110)
  expect holding([sample(kind, 110, 100, 90), newer]).all == [newer]
}

test "a pick that ties or is out of order in any channel names the darkest sample in its way" {
  (picked, index) = each(
    (sample(:gray, 67, 111, 70), 1),
    (sample(:gray, 150, 112, 57), 1),
    (sample(:gray, 151, 111, 57), 1),
    (sample(:gray, 150, 111, 58), 1),
    (ball, 1),
    (sample(:gray, 250, 10, 100), 0),
    (sample(:black, 98, 58, 18), 0),
    (sample(:black, 220, 220, 220), 0),
    (sample(:white, 255, 255, 136), 2),
  )
  var held = holding([shadow, ball, stripe])
  expect held.add(picked) fails Refusal.clash(index)
  expect held.all == [shadow, ball, stripe]
}

test "a gray must be between the black and the white, and they must be in order" {
  var held = holding([sample(:black, 50, 50, 50), sample(:white, 200, 200, 200)])
  expect held.add(sample(:gray, 40, 40, 40)) fails Refusal.clash(0)
  expect held.add(sample(:gray, 210, 210, 210)) fails Refusal.clash(1)
  expect held.add(sample(:black, 10, 200, 10)) fails Refusal.clash(1)
  expect held.add(sample(:white, 50, 255, 255)) fails Refusal.clash(0)
}

test "a fifth gray is refused whatever its color, but a black and a white still fit" {
  var held = holding([shadow, ball, stripe, sample(:gray, 98, 58, 18)])
  for picked in [sample(:gray, 220, 220, 220), sample(:gray, 0, 0, 0), ball] {
    expect held.add(picked) fails Refusal.fifth_gray
  }

  held.add(sample(:black, 0, 0, 0))
  held.add(sample(:white, 255, 255, 255))
  expect held.all.size == 6
}

test "a black can have a channel at 0, a white one at 255, and a gray neither" {
  (kind, at_0, at_255) =
    each((Kind.black, true, false), (Kind.gray, false, false), (Kind.white, false, true))
  (level, is_taken) = each((u8(0), at_0), (u8(1), true), (u8(254), true), (u8(255), at_255))
  picked = each(sample(kind, level, 9, 9), sample(kind, 9, level, 9), sample(kind, 9, 9, level))
  var held = Samples()
  if is_taken { held.add(picked) } else { expect held.add(picked) fails Refusal.clipped }
}
