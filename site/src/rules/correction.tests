import ./fixtures { line, sample, stretch, through }

fn with_all(curves: Adjustment, picks: [Sample]) -> Adjustment {
  var fixed = curves
  for picked in picks { fixed = with_sample(fixed, picked) }
  fixed
}

fn flat(kind: Kind, level: Level) -> Sample { sample(kind, level, level, level) }

fn color_curves(curves: Adjustment) -> List<Curve> { [curves.red, curves.green, curves.blue] }

test "each color gets one point, at the sample's own brightness" {
  fixed = with_sample(Adjustment {}, sample(:gray, 200, 150, 100))
  expect fixed.red.points == [Point(0, 0), Point(200, 159), Point(255, 255)]
  expect (fixed.green.points[1], fixed.blue.points[1]) == (Point(150, 159), Point(100, 159))
}

test "a pick that's removed leaves no trace" (mistake: Sample, picked: Sample) {
  mistaken = with_sample(Adjustment {}, mistake) catch _ { return }
  mended = with_sample(without_sample(mistaken, 0), picked) catch _ { return }
  expect mended == with_sample(Adjustment {}, picked)
}

test "ends that were pulled in are kept, unless they're in the way" {
  curves = Adjustment {
    red: stretch(50, 135),
    green: stretch(120, 205),
    blue: line(Point(0, 255), Point(255, 0)),
  }

  fixed = with_sample(curves, flat(:gray, 100))
  expect fixed.red.points == [Point(50, 0), Point(100, 63), Point(135, 255)]
  expect fixed.green.points == [Point(0, 0), Point(100, 63), Point(205, 255)]
  expect fixed.blue.points == [Point(0, 0), Point(100, 63), Point(255, 255)]
}

test "the gray is never black or white, even if the ends would clip the sample" {
  ends = stretch(100, 150)
  (picked, gray) = each((sample(:gray, 90, 80, 70), 1), (sample(:gray, 160, 170, 180), 254))
  fixed = with_sample(Adjustment { red: ends, green: ends, blue: ends }, picked)
  expect fixed.blue.output(picked.color.blue) == gray
}

test "a black, a gray and a white give the same curves in any order, and can be taken out again" {
  picks = [sample(:black, 109, 47, 85), sample(:gray, 169, 118, 135), sample(:white, 240, 198, 190)]
  order = each([0, 1, 2], [0, 2, 1], [1, 0, 2], [1, 2, 0], [2, 0, 1], [2, 1, 0])
  fixed = with_all(Adjustment {}, order.map(at => picks[at]))
  expect fixed.red == through([(109, 0), (169, 119), (240, 255)])
  expect fixed.green == through([(47, 0), (118, 119), (198, 255)])
  expect fixed.blue == through([(85, 0), (135, 119), (190, 255)])

  no_black = without_sample(fixed, 0)
  expect no_black.red == through([(0, 0), (169, 164), (240, 255)])
  expect without_sample(no_black, 1).red == through([(0, 0), (169, 135), (255, 255)])
}

test "an end without a sample gives way to the black or the white in just its own curve" {
  ended = Adjustment { red: stretch(0, 204), green: stretch(0, 205) }
  expect color_curves(with_sample(ended, flat(:black, 204)))
    == [stretch(204, 255), stretch(204, 205), stretch(204, 255)]

  begun = Adjustment { red: stretch(51, 255), green: stretch(50, 255) }
  expect color_curves(with_sample(begun, flat(:white, 51)))
    == [stretch(0, 51), stretch(50, 51), stretch(0, 51)]
}

test "grays that the ends would merge send all the ends without a sample to their corners" {
  ends = stretch(120, 230)
  curves = Adjustment { red: ends, green: ends, blue: ends }
  fixed = with_all(curves, [flat(:white, 204), flat(:gray, 150), flat(:gray, 51), flat(:gray, 102)])
  expect fixed.red == through([(0, 0), (51, 64), (102, 128), (150, 188), (204, 255)])

  tied = Adjustment {
    ..with_all(Adjustment {}, [flat(:gray, 51)]),
    red: ends,
    green: ends,
    blue: ends,
  }

  expect color_curves(with_sample(tied, flat(:gray, 102)))
    == [through([(0, 0), (51, 51), (102, 102), (255, 255)]); 3]
}

test "removing the last sample still leaves no curve falling" {
  picked = with_sample(Adjustment { red: stretch(20, 200) }, flat(:gray, 100))
  expect without_sample(picked, 0) == Adjustment { red: stretch(20, 200) }
  inverted = picked.with_curve(:green, line(Point(0, 255), Point(255, 0)))
  expect without_sample(inverted, 0) == Adjustment {}
}

test "a pick or removal puts Strength back to 100 if a sample wouldn't be neutral" {
  picks = [sample(:gray, 200, 150, 100), flat(:black, 20)]
  fixed = with_all(Adjustment {}, picks)
  expect with_all(Adjustment { strength: each(0, 60) }, picks) == fixed
  expect without_sample(Adjustment { ..fixed, strength: 60 }, 0) == without_sample(fixed, 0)
}

test "Strength stays if every sample is neutral there, or none is left" {
  expect with_sample(Adjustment { strength: 60 }, flat(:black, 20)).strength == 60
  expect with_sample(Adjustment { strength: 99 }, sample(:gray, 130, 120, 110)).strength == 99
  fixed = with_sample(Adjustment {}, sample(:gray, 200, 150, 100))
  expect without_sample(Adjustment { ..fixed, strength: 60 }, 0) == Adjustment { strength: 60 }
}
