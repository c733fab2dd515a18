import test_tabs { css, role }
import ../steps { Pointer, color_points, open_scene, pick_at, pull, restored_bar, said }

with test_tabs

test "a black and a white can each be picked by mouse, finger or keys" {
  set_time_limit(120s)
  pointer: Pointer? = each(some(:mouse), some(:finger), none)
  tab = open_scene("Test chart")

  // The rings start at 40, 198 and 859, 198.
  for (kind, x, key) in [("black", 120, "shift+right"), ("white", 779, "shift+left")] {
    tab.press_in("Pick a {kind}", "enter")
    if pointer is some(used) {
      used.click_pixel(tab, x, 198)
    } else {
      for _ in 0..8 { tab.press(key) }
      tab.press("enter")
    }

    expect tab.attribute("Pick a {kind}", "aria-pressed") == "false"
  }

  expect said(tab)
    == "That spot was 229, 229, 229. Each color curve now ends there, and takes it to 255."
  expect color_points(tab) == List.filled(3, [(26, 0), (229, 255)])
}

test "one picker is on at a time, and each starts from its own ring" {
  tab = open_scene("Old postcard")
  tab.press_in("Pick a black", "enter")
  expect tab.is_focused("Pick the basket's dark side")
  tab.press("left")
  tab.click("Pick a white")
  expect tab.is_focused("Pick the top of the cloud")
  expect tab.texts(css(".picker[aria-pressed=true]")) == ["Pick a white"]
  expect tab.has_text(css("#readout"), "should be white, like the top of the cloud.")
  tab.click("Pick a white")
  expect tab.count(css(".suggestion")) == 0
}

test "the three rings' own spots restore 90% of Old postcard or more" {
  tab = open_scene("Old postcard")
  for kind in ["gray", "black", "white"] {
    tab.press_in("Pick a {kind}", "enter")
    tab.press("enter")
  }

  expect restored_bar(tab) >= 90
}

test "an end that was set by hand stays, unless it's in the way of the black" {
  tab = open_scene("Test chart")
  for (name, input) in [("Red", 170), ("Green", 230)] {
    tab.click(role(:tab, name))
    pull(tab, (255, 255), (input, 255))
  }

  pick_at(tab, "black", 700, 200)
  expect color_points(tab)
    == [[(204, 0), (255, 255)], [(204, 0), (230, 255)], [(204, 0), (255, 255)]]
}

test "a black at 255 and a white at 0 are refused, and the picker stays on" {
  tab = open_scene("Test chart")
  pick_at(tab, "black", 860, 200)
  expect said(tab) == "That spot has a channel at 255, so it can't be the black. Try a shadow."
  expect tab.attribute("Pick a black", "aria-pressed") == "true"
  pick_at(tab, "white", 450, 265)
  expect said(tab) == "That spot has a channel at 0, so it can't be the white. Try a highlight."
  expect tab.attribute("Pick a white", "aria-pressed") == "true"
  expect tab.is_disabled("Undo") and tab.is_disabled("Start over")
}

test "a clash with the black or the white says which way the spot must go" {
  tab = open_scene("Test chart")
  pick_at(tab, "black", 200, 200)
  pick_at(tab, "white", 700, 200)
  pick_at(tab, "gray", 122, 200)
  expect said(tab).ends_with("Black (51, 51, 51). It must be brighter in all three channels.")
  pick_at(tab, "gray", 779, 200)
  expect said(tab).ends_with("White (204, 204, 204). It must be darker in all three channels.")
  pick_at(tab, "white", 122, 200)
  expect said(tab).ends_with("Black (51, 51, 51). It must be brighter in all three channels.")
}

test "the page says what a black did, and that a spot was gray already" {
  tab = open_scene("Test chart")
  pick_at(tab, "gray", 370, 200)
  expect said(tab)
    == "That spot was already gray in the original. Each color curve now has a point to keep it so."
  pick_at(tab, "black", 200, 200)
  expect said(tab)
    == "That spot was 51, 51, 51. Each color curve now starts there, and takes it to 0."
  expect color_points(tab) == List.filled(3, [(51, 0), (102, 64), (255, 255)])
}
