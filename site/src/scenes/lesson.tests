import ../rules/adjustment { Adjustment, look_up }
import ../rules/correction
import ../rules/histogram
import ./repair
import ./scene { photograph }

test "each suggested spot is gray once its scene is mended" {
  subject = each(Scene.all)
  sample = photograph(subject, 120).color_at(gray_thing(subject).place)
  mended = look_up(repair.fix_for(subject.flaw()).tables(), sample)
  levels = [mended.red, mended.green, mended.blue].sorted()
  expect levels[2] - levels[0] <= 4
}

test "one pick takes out much of a cast" {
  subject = each(Scene.pool, Scene.cabin)
  painted = photograph(subject, 120)
  picked = correction.with_sample(
    Adjustment {},
    scene.sample_at(subject, :gray, gray_thing(subject).place),
  )
  percent = repair.percent_restored(subject.flaw(), histogram.of_picture(painted), picked.tables())
  expect (percent else 0) >= 40
}
