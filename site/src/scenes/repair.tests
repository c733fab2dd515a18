import ../rules/damage { Damage }
import ../rules/develop { print_of }
import ../rules/fixtures { grays, line, stretch }
import ./scene { Scene, full_height, photograph }

test "what's restored is the share of the error that has gone" {
  // These two were really 30 and 240, so they're out by 80 and 60.
  counted = histogram.of_picture(grays([110, 180]))
  camera = flaw.in_all_channels(Response { low: 100, high: 185 })
  (master, percent) = each(
    (Curve(), 0),
    (stretch(100, 185), 100),
    (line(Point(110, 65), Point(180, 240)), 75),
    (line(Point(110, 180), Point(180, 180)), -50),
  )
  expect percent_restored(camera, counted, Adjustment { master }.tables()) == percent
}

test "each spoiled scene's fix restores nearly all of it" {
  spoiled = each(Scene.all.filter(it => it != :chart))
  counted = histogram.of_picture(photograph(spoiled, 60))
  expect (percent_restored(spoiled.flaw(), counted, fix_for(spoiled.flaw()).tables()) else 0) >= 90
}

table least_restored(subject: Scene) -> Int? {
  :lake or :balloons => 97
  :pool              => 92
  :cabin             => 95
  :lighthouse        => 98
  :chart             => none
}

test "at full size, no scene's fix clips or crushes a pixel, or restores less to avoid that" {
  set_time_limit(120s)
  subject = each(Scene.all)
  painted = photograph(subject, full_height)
  tables = fix_for(subject.flaw()).tables()
  damaged = print_of(painted, tables).damaged
  expect [Damage.shadows, :highlights, :crushed_detail].map(kind => damaged[Int(kind)]) == [0, 0, 0]

  least = least_restored(subject) else return
  expect (percent_restored(subject.flaw(), histogram.of_picture(painted), tables) else 0) >= least
}
