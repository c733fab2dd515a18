import test_tabs { css, wait }
import ../steps { open_page, pixel, points, pull }

with test_tabs

test "each scene keeps its own curves" {
  tab = open_page()
  pull(tab, (100, 100), (100, 140))
  tab.click("Test chart")
  expect points(tab) == [(0, 0), (255, 255)]
  tab.click("Misty lake")
  expect points(tab) == [(0, 0), (100, 140), (255, 255)]
}

test "after several quick choices, the last scene is the one that's painted" {
  tab = open_page()
  tab.click("Pool hall")
  tab.click("Test chart")
  wait(50ms)
  expect tab.attribute(css("#adjusted"), "width") == "900"
  expect pixel(tab, "adjusted", 200, 200) == (51, 51, 51)
}

test "a scene's button shows that scene" {
  expect pixel(open_page(), "preview-chart", 200, 200) == (51, 51, 51)
}
