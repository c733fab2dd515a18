import test_tabs { css, role }
import ../steps { open_scene, point_at_pixel, probe, pull }

with test_tabs

test "one picker is on at a time, and each starts from its own ring" {
  tab = open_scene("Old postcard")
  tab.press_in("Pick a black", "enter")
  expect tab.is_focused("Pick the basket's dark side")
  tab.press("left")
  tab.click("Pick a white")
  expect tab.is_focused("Pick the top of the cloud")
  expect tab.texts(css(".picker[aria-pressed=true]")) == ["Pick a white"]
  expect tab.has_text(css("#readout"), "should be white, like the top of the cloud.")
  tab.click("Pick a white")
  expect tab.count(css(".suggestion")) == 0
}

test "pointing at the photo gives its levels before and after, and their place on the curve" {
  tab = open_scene("Test chart")
  pull(tab, (255, 255), (255, 85))
  tab.click(role(:tab, "Blue"))
  tab.click("Invert")
  point_at_pixel(tab, 200, 200)
  expect tab.texts(css("#readout")) == ["51 51 51 → 17 17 68"]
  expect tab.count(css(".probe")) == 1 and probe(tab, "blue") == ["51", "51"]

  tab.click(role(:tab, "Master"))
  expect tab.count(css(".probe")) == 0
  point_at_pixel(tab, 200, 200)
  expect probe(tab, "red") == ["51", "238"] and probe(tab, "blue") == ["204", "187"]
}
