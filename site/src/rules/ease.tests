fn steps_of(ease: Ease) -> List<Int> {
  List.filled_by(ease.width + 1, step => Int(ease.climbed(step)))
}

test "straight ends give a straight line, rounded to the nearest level" {
  expect steps_of(Ease { width: 4, height: 10, start: straight, end: straight }) == [0, 3, 5, 8, 10]
}

test "flat ends give an S" {
  expect steps_of(Ease { width: 4, height: 64, start: 0, end: 0 }) == [0, 10, 32, 54, 64]
}

test "it's the textbook Hermite cubic, to the nearest level" (ease: Ease) {
  for step, climbed in steps_of(ease) {
    t = F64(step) / F64(ease.width)
    share = t * t * (3.0 - 2.0 * t)
      + F64(ease.start) / 1000.0 * t * (1.0 - t) * (1.0 - t)
      - F64(ease.end) / 1000.0 * t * t * (1.0 - t)
    expect F64(climbed).is_near(share * F64(ease.height), 0.500001)
  }
}
