import ../rules/adjustment { Adjustment, look_up }
import ../rules/color { Channel }
import ../rules/correction
import ../rules/fixtures { color_in }
import ../rules/histogram
import ./repair
import ./scene { photograph }

test "each suggested spot is gray once its scene is mended" {
  subject = each(Scene.all)
  sample = color_in(photograph(subject, 120), suggestion(subject, :gray).place)
  mended = look_up(repair.fix_for(subject.flaw()).tables(), sample)
  levels = [mended.red, mended.green, mended.blue].sorted()
  expect levels[2] - levels[0] <= 4
}

test "one pick takes out much of a cast" {
  subject = each(Scene.pool, Scene.cabin)
  painted = photograph(subject, 120)
  picked = correction.with_sample(
    Adjustment {},
    scene.sample_at(subject, :gray, suggestion(subject, :gray).place),
  )
  percent = repair.percent_restored(subject.flaw(), histogram.of_picture(painted), picked.tables())
  expect (percent else 0) >= 40
}

fn from_rings(subject: Scene, kinds: [Kind]) -> Adjustment {
  var curves = Adjustment {}
  for kind in kinds {
    curves = correction.with_sample(
      curves,
      scene.sample_at(subject, kind, suggestion(subject, kind).place),
    )
  }

  curves
}

test "each scene's three rings work together, and are on a real black and white, or nearly" {
  subject = each(Scene.all)
  [darkest, _, brightest] = from_rings(subject, Kind.all).samples.all else panic("there are three")
  tables = repair.fix_for(subject.flaw()).tables()
  expect Channel.all.all(channel => look_up(tables, darkest.color).get(channel) <= 24)
  expect Channel.all.all(channel => look_up(tables, brightest.color).get(channel) >= 225)
}
