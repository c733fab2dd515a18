import test_tabs { role }
import ../steps { diagonal, lifted, open_page, points, pull }

with test_tabs

test "a preset replaces one curve, and starting over can be undone" {
  tab = open_page()
  pull(tab, (100, 100), (100, 140))
  tab.click(role(:tab, "Blue"))
  tab.click("Invert")
  tab.click("Start over")
  expect points(tab) == diagonal and tab.is_disabled("Start over")
  tab.click("Undo")
  expect points(tab) == [(0, 255), (255, 0)]
  tab.click(role(:tab, "Master"))
  expect points(tab) == lifted
}
