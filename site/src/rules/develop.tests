// What's counted as damaged, mostly in whole scenes.
import ../scenes/scene { Scene, photograph }
import ./adjustment { Adjustment }
import ./curve { Curve, Point }
import ./presets { Preset }
import ./fixtures { grays, line, stretch, through }

fn printed(subject: Scene, master: Curve, red: Curve = Curve()) -> Print {
  print_of(photograph(subject, 600), Adjustment { master, red }.tables())
}

// How many pixels have lost shadows, and how many have blown highlights.
fn Print.clipped(self) -> (Int, Int) {
  (@damaged[Int(Damage.shadows)], @damaged[Int(Damage.highlights)])
}

fn Print.crushed_detail(self) -> Int { @damaged[Int(Damage.crushed_detail)] }

fn mark_alike(kind: Damage, one: Print, other: Print) -> Bool {
  one.marks.bits.map(bits => bits & kind.bit) == other.marks.bits.map(bits => bits & kind.bit)
}

test "each kind of damage has its own total, in which a pixel counts once" {
  tables = Adjustment { master: stretch(10, 95) }.tables()
  expect print_of(grays([0, 5, 10, 10, 11, 11, 95, 200, 255]), tables).damaged == [3, 2, 1, 0]
  expect print_of(grays([]), tables).damaged == [0, 0, 0, 0]
}

test "shadows that are flattened at 1 are as lost as at 0" {
  lifted = printed(:lake, line(Point(140, 1), Point(255, 255)))
  expect lifted.clipped() == (313_111, 0)
  expect mark_alike(:shadows, lifted, printed(:lake, stretch(140, 255)))
  expect lifted.damaged[Int(Damage.banding)] == 16_092
}

test "highlights that are flattened at 253 are as blown as at 255" {
  lowered = printed(:lake, line(Point(0, 0), Point(170, 253)))
  expect lowered.clipped() == (0, 172_074)
  expect mark_alike(:highlights, lowered, printed(:lake, stretch(0, 170)))
}

test "lifting the master doesn't hide what a color's curve clipped" {
  lifted = printed(:lake, line(Point(0, 40), Point(255, 255)), red: stretch(140, 255))
  expect lifted.clipped() == (310_199, 0)
  expect mark_alike(:shadows, lifted, printed(:lake, Curve(), red: stretch(140, 255)))
}

test "the level that others are flattened to didn't change, and isn't counted" {
  expect printed(:lake, line(Point(140, 140), Point(255, 255))).clipped() == (307_206, 0)
}

test "a lowest or highest output that only one input gives clips nothing" {
  expect printed(:chart, line(Point(0, 20), Point(255, 235))).clipped() == (0, 0)
  expect printed(:chart, Preset.invert.curve()).clipped() == (0, 0)

  notch = [Point(0, 20), Point(127, 127), Point(128, 10), Point(129, 129), Point(255, 255)]
  expect printed(:chart, Curve.through(notch)).damaged[Int(Damage.shadows)] == 0
}

test "a level table loses shadows up to 127, and blows highlights from 128" {
  expect printed(:chart, line(Point(0, 127), Point(255, 127))).clipped() == (516_900, 0)
  expect printed(:chart, line(Point(0, 128), Point(255, 128))).clipped() == (0, 510_012)
}

test "a stretch that's nearly flat crushes detail, and clips nothing" {
  expect printed(:lake, through([(0, 0), (170, 253), (255, 255)])).damaged == [0, 0, 0, 251_318]
  expect printed(:lake, through([(0, 0), (140, 3), (255, 255)])).damaged == [0, 0, 676, 333_141]
}

test "shadows that are lost aren't also crushed" {
  clipped = printed(:lake, stretch(140, 255))
  expect clipped.clipped() == (313_111, 0) and clipped.crushed_detail() == 0
}

test "what a color's curve flattened is crushed, where a dip in the master leaves it unclipped" {
  dipped = printed(:lake, through([(0, 41), (10, 40), (255, 255)]), red: stretch(140, 255))
  expect dipped.clipped() == (53_030, 0) and dipped.crushed_detail() == 340_569
}

test "five merged levels are crushed detail, and four aren't" {
  (last, expected) = each((104, 19_206), (103, 0))
  shelf =
    through([(0, 0), (99, 99), (100, 100), (u8(last), 100), (105, 105), (106, 106), (255, 255)])
  expect printed(:chart, shelf).crushed_detail() == expected
}

test "black makes up the five, but marks no pixel itself" {
  shelf = through([(0, 20), (4, 20), (5, 10), (6, 21), (7, 22), (8, 23), (255, 255)])
  expect printed(:chart, shelf).crushed_detail() == 33_402
}

test "no preset crushes detail in any scene" {
  set_time_limit(120s)
  painted = photograph(each(Scene.all), 600)
  for preset in Preset.all {
    expect print_of(painted, Adjustment { master: preset.curve() }.tables()).crushed_detail() == 0
  }
}
