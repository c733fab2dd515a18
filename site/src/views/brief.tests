import test_tabs { css, wait }
import ../steps {
  cost_figures, open_page, open_scene, pick_at, points, restored, restored_bar, stretch,
}

with test_tabs

test "following the lake's advice restores it" {
  tab = open_page()
  expect restored(tab) == "0% restored"
  stretch(tab, 84, 200)
  expect restored(tab) == "100% restored"
  expect restored_bar(tab) == 100
  tab.click("Invert")
  expect restored(tab) == "Worse than before"
  expect restored_bar(tab) == 0
}

test "Pool hall's advice works without careful aim" {
  set_time_limit(120s)
  tab = open_scene("Pool hall")
  expect tab.has_text(css(".brief"), "on the top of the 8 ball and on its white patch")
  for (x, y) in [(240, 400), (575, 250), (595, 345)] { pick_at(tab, "gray", x, y) }
  expect tab.count(css(".marker")) == 3
  expect restored_bar(tab) >= 80
}

test "Old postcard's advice works without careful aim" {
  set_time_limit(120s)
  tab = open_scene("Old postcard")
  expect tab.has_text(css(".brief"), "Pick a black on the big basket's dark side, a white on the")
  for (kind, x, y) in [("black", 277, 372), ("white", 470, 150), ("gray", 520, 580)] {
    pick_at(tab, kind, x, y)
  }

  expect tab.count(css(".marker")) == 3
  expect restored_bar(tab) >= 80
}

test "the lake's fix clips nothing, and can be undone" {
  tab = open_page()
  tab.click("Show me a fix")
  expect points(tab) == [(83, 0), (201, 255)]
  expect cost_figures(tab)[..2] == ["0% 0 pixels", "0% 0 pixels"]
  tab.click("Undo")
  expect restored(tab) == "0% restored"
}

test "the cabin's fix blows no highlights, and restores 95% or more" {
  tab = open_scene("Snowy cabin")
  tab.click("Show me a fix")
  expect cost_figures(tab)[1] == "0% 0 pixels"
  expect restored_bar(tab) >= 95
}

test "the chart has nothing to restore, and its black and white aren't counted as clipped" {
  tab = open_scene("Test chart")
  expect tab.count(css("#restored")) == 0
  expect cost_figures(tab) == ["0% 0 pixels"; 4]
}

test "the meter explains itself to the keyboard too" {
  tab = open_page()
  tab.press_in("Show me a fix", "shift+tab")
  wait(1s)
  expect tab.is_visible("How much closer this is to the scene as it really looked")
}
