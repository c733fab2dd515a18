import test_tabs { role }
import ../steps { diagonal, hold, lifted, open_page, open_scene, points, pull }

with test_tabs

test "a preset replaces one curve, and starting over can be undone" {
  tab = open_page()
  pull(tab, (100, 100), (100, 140))
  tab.click(role(:tab, "Blue"))
  tab.click("Invert")
  tab.click("Start over")
  expect points(tab) == diagonal and tab.is_disabled("Start over")
  tab.click("Undo")
  expect points(tab) == [(0, 255), (255, 0)]
  tab.click(role(:tab, "Master"))
  expect points(tab) == lifted
}

test "the scene and its curves are still there after a reload" {
  tab = open_page()
  tab.click("Test chart")
  pull(tab, (100, 100), (100, 140))
  tab.reload()
  expect tab.attribute("Test chart", "aria-pressed") == "true" and points(tab) == lifted
}

test "another tab's change ends a drag here, and can't be undone from here" {
  (tab, other) = (open_page(), open_page())
  tab.click("Matte")
  hold(tab, (128, 30), (128, 20))
  other.click("Invert")
  tab.pointer_up()
  expect points(tab) == [(0, 255), (255, 0)] and tab.is_disabled("Undo")
}

test "another tab's change ends a drag here even before this tab has saved anything" {
  tab = open_page()
  hold(tab, (128, 30), (128, 20))
  inverted = `[{"input":0,"output":255},{"input":255,"output":0}]`
  tab.store(:local, "curves", `{"lake":{"master":{"points":` + inverted + `}}}`)
  tab.pointer_up()
  expect points(tab) == [(0, 255), (255, 0)]
}

test "work on another scene in another tab doesn't take Undo away here" {
  set_time_limit(120s)
  (tab, other) = (open_page(), open_scene("Test chart"))
  pull(tab, (100, 100), (100, 140))
  tab.click("Show me a fix")
  other.click("Invert")
  expect tab.is_enabled("Undo")
  tab.click("Undo")
  expect points(tab) == lifted
}

test "another tab's edit ends the drag and the steps of just its own scene, and is never undone" {
  set_time_limit(120s)
  edited = each("Misty lake", "Test chart", "Lighthouse")
  other = open_page()
  pull(other, (100, 100), (100, 140))
  other.click(edited)

  tab = open_scene("Test chart")
  tab.click("Matte")
  tab.click("Misty lake")
  hold(tab, (200, 50), (200, 20))
  other.click("Invert")
  tab.pointer_up()

  for (title, at_first) in [("Misty lake", lifted), ("Test chart", diagonal)] {
    tab.click(title)
    expect tab.is_disabled("Undo") == (title == edited)
    tab.press("ctrl+z")
    if title != edited { expect points(tab) == at_first }
  }

  tab.click(edited)
  expect points(tab) == [(0, 255), (255, 0)] and points(other) == points(tab)
}

test "the curves can still be edited if they can't be read or saved" {
  tab = open_page()
  tab.store(:local, "curves", `{"lake":{"master":{"points":[]}}}`)
  tab.set_storage_full(true)
  expect points(tab) == diagonal
  pull(tab, (100, 100), (100, 140))
  expect points(tab) == lifted
  tab.click("Undo")
  expect points(tab) == diagonal
}

test "a saved curve is used only if it has 2 to 16 points, in order" {
  set_time_limit(120s)
  tab = open_page()
  cases: List<(List<Int>, Bool)> = [
    ([5, 9], true),
    (List.filled_by(16, input => Int(input)), true),
    (List.filled_by(17, input => Int(input)), false),
    ([5], false),
    ([5, 5], false),
    ([9, 5], false),
    ([5, 256], false),
  ]

  for (inputs, is_used) in cases {
    written = inputs.map(input => `{"output":7,"input":` + "{input}" + `}`).join(",")
    tab.store(:local, "curves", `{"lake":{"master":{"points":[` + written + `]}}}`)
    tab.reload()
    expect points(tab) == if is_used { inputs.map(input => (input, 7)) } else { diagonal }
  }
}
