import test_tabs { css }
import ../steps { marker_miss, open_scene, points, pull, readings }

with test_tabs

test "an arrow key moves a point or the ring by ten with Shift, and not at all with Ctrl or Alt" {
  set_time_limit(120s)
  tab = open_scene("Test chart")
  tab.click("S-curve")
  pull(tab, (183, 213), (183, 213))
  for key in ["ctrl+up", "alt+up", "meta+up"] { tab.press(key) }
  expect points(tab)[2] == (183, 213)
  tab.press("shift+up")
  expect points(tab)[2] == (183, 223)

  tab.click("Pick a gray")
  ring = tab.bounding_box(css(".suggestion"))
  for key in ["ctrl+up", "alt+up", "meta+up"] { tab.press(key) }
  expect tab.bounding_box(css(".suggestion")) == ring
  tab.press("shift+up")
  tab.press("enter")
  expect marker_miss(tab, 0, 450, 188) < 0.1
  expect readings(tab)[0].starts_with("Gray 1: 128 128 128 →")
}
