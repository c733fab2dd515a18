import ../rules/samples { grays, line, stretch }
import ./scene { Scene, photograph }

test "what's restored is the share of the error that has gone" {
  // These two were really 30 and 240, so they're out by 80 and 60.
  counted = histogram.of_picture(grays([110, 180]))
  camera = flaw.in_all_channels(Response { low: 100, high: 185 })
  (master, percent) = each(
    (Curve(), 0),
    (stretch(100, 185), 100),
    (line(Point(110, 65), Point(180, 240)), 75),
    (line(Point(110, 180), Point(180, 180)), -50),
  )
  expect percent_restored(camera, counted, Adjustment { master }.tables()) == percent
}

test "each spoiled scene's fix restores nearly all of it" {
  spoiled = each(Scene.all.filter(it => it != :chart))
  counted = histogram.of_picture(photograph(spoiled, 60))
  expect (percent_restored(spoiled.flaw(), counted, fix_for(spoiled.flaw()).tables()) else 0) >= 90
}
