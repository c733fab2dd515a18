import ./fixtures { line, rgb, stretch }

test "each color gets one point, at the sample's own brightness" {
  fixed = corrected(Adjustment {}, rgb(200, 150, 100)) else panic("it isn't clipped")
  expect fixed.red.points == [Point(0, 0), Point(200, 159), Point(255, 255)]
  expect (fixed.green.points[1], fixed.blue.points[1]) == (Point(150, 159), Point(100, 159))
}

test "a second pick replaces the first" (mistake: Color, sample: Color) {
  mistaken = corrected(Adjustment {}, mistake) else Adjustment {}
  expect corrected(mistaken, sample) == corrected(Adjustment {}, sample)
}

test "ends that were pulled in are kept, unless they're in the way" {
  curves = Adjustment {
    red: stretch(50, 135),
    green: stretch(120, 205),
    blue: line(Point(0, 255), Point(255, 0)),
  }

  fixed = corrected(curves, rgb(100, 100, 100)) else panic("it isn't clipped")
  expect fixed.red.points == [Point(50, 0), Point(100, 63), Point(135, 255)]
  expect fixed.green.points == [Point(0, 0), Point(100, 63), Point(205, 255)]
  expect fixed.blue.points == [Point(0, 0), Point(100, 63), Point(255, 255)]
}

test "the gray is never black or white, even if the ends would clip the sample" {
  ends = stretch(100, 150)
  (sample, gray) = each((rgb(90, 80, 70), 1), (rgb(160, 170, 180), 254))
  fixed = corrected(Adjustment { red: ends, green: ends, blue: ends }, sample)
    else panic("it isn't clipped")
  expect fixed.blue.output(sample.blue) == gray
}
