import ./samples { rgb, row_of }

test "each channel is counted by itself" {
  counted = of_picture(row_of([rgb(0, 7, 255), rgb(0, 8, 255), rgb(1, 9, 255)]))
  expect (counted.red.counts[0], counted.green.counts[7], counted.blue.counts[255]) == (2, 1, 3)
  expect Channel.all.map(channel => counted.get(channel).tone_count()) == [2, 3, 1]
}

test "an empty picture has no tones" { expect of_picture(row_of([])).red.tone_count() == 0 }
