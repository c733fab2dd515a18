import test_tabs { BrowserTab, role }
import ../steps { diagonal, hold, lifted, open_page, open_scene, points, pull }

with test_tabs

test "a whole drag is one step, and a click on a point is none" {
  tab = open_page()
  pull(tab, (2, 2), (2, 2))
  expect tab.is_disabled("Undo")
  pull(tab, (100, 100), (100, 140))
  tab.press("ctrl+z")
  expect points(tab) == diagonal and tab.is_disabled("Undo")
  tab.press("ctrl+shift+z")
  expect points(tab) == lifted and tab.is_disabled("Redo")
}

test "a held arrow key is one step" {
  tab = open_page()
  pull(tab, (100, 100), (100, 140))
  tab.key_down("up")
  for _ in 0..3 { tab.key_repeat("up") }
  tab.key_up("up")
  expect points(tab)[1] == (100, 144)
  tab.click("Undo")
  expect points(tab) == lifted
}

test "an arrow key that went down before Ctrl was let go is a step too" {
  tab = open_page()
  pull(tab, (100, 100), (100, 140))
  pull(tab, (100, 140), (100, 180))
  tab.press("ctrl+z")
  hold_up_after_ctrl(tab)
  expect points(tab)[1] == (100, 142)
  expect tab.is_disabled("Redo")
  tab.click("Undo")
  expect points(tab) == lifted
}

// The key's first press does nothing, and then it repeats twice.
fn hold_up_after_ctrl(tab: BrowserTab) {
  tab.key_down("ctrl")
  tab.key_down("up")
  tab.key_up("ctrl")
  for _ in 0..2 { tab.key_repeat("up") }
  tab.key_up("up")
}

type Move = type_number | hold_key | hold_key_after_ctrl | undo | redo

test "Undo and Redo agree with a plain list of versions, after each move and pair of moves" {
  set_time_limit(120s)
  tab = open_page()
  var versions: List<Int> = [0], at = 0
  for move in Move.all.flat_map(first => Move.all.flat_map(second => [first, second])) {
    raised = versions[at] + 2
    tab.focus("Point 1")
    match move {
      :type_number => {
        tab.type("Output", "{raised}")
        tab.press("enter")
      }
      :hold_key => {
        tab.key_down("up")
        tab.key_repeat("up")
        tab.key_up("up")
      }
      :hold_key_after_ctrl => hold_up_after_ctrl(tab)
      :undo => tab.press("ctrl+z")
      :redo => tab.press("ctrl+shift+z")
    }

    if move is not (:undo | :redo) { versions = versions[..at + 1] + [raised] }
    at = if move == :undo { max(at - 1, 0) } else { min(at + 1, versions.size - 1) }
    expect tab.value("Output") == "{versions[at]}"
    expect tab.is_enabled("Redo") == (at + 1 < versions.size)
  }

  for earlier in reverse versions[..at] {
    tab.click("Undo")
    expect tab.value("Output") == "{earlier}"
  }

  expect tab.is_disabled("Undo")
}

test "a preset replaces one curve, and starting over can be undone" {
  tab = open_page()
  pull(tab, (100, 100), (100, 140))
  tab.click(role(:tab, "Blue"))
  tab.click("Invert")
  tab.click("Start over")
  expect points(tab) == diagonal and tab.is_disabled("Start over")
  tab.click("Undo")
  expect points(tab) == [(0, 255), (255, 0)]
  tab.click(role(:tab, "Master"))
  expect points(tab) == lifted
}

test "each scene has its own steps to undo" {
  tab = open_page()
  tab.click("Invert")
  tab.click("Test chart")
  expect tab.is_disabled("Undo")
  tab.click("Misty lake")
  tab.click("Undo")
  expect points(tab) == diagonal
}

test "the scene and its curves are still there after a reload" {
  tab = open_page()
  tab.click("Test chart")
  pull(tab, (100, 100), (100, 140))
  tab.reload()
  expect tab.attribute("Test chart", "aria-pressed") == "true" and points(tab) == lifted
}

test "another tab's change ends a drag here, and can't be undone from here" {
  (tab, other) = (open_page(), open_page())
  tab.click("Matte")
  hold(tab, (128, 30), (128, 20))
  other.click("Invert")
  tab.pointer_up()
  expect points(tab) == [(0, 255), (255, 0)] and tab.is_disabled("Undo")
}

test "another tab's change ends a drag here even before this tab has saved anything" {
  tab = open_page()
  hold(tab, (128, 30), (128, 20))
  inverted = `[{"input":0,"output":255},{"input":255,"output":0}]`
  tab.store(:local, "curves", `{"lake":{"master":{"points":` + inverted + `}}}`)
  tab.pointer_up()
  expect points(tab) == [(0, 255), (255, 0)]
}

test "work on another scene in another tab doesn't take Undo away here" {
  set_time_limit(120s)
  (tab, other) = (open_page(), open_scene("Test chart"))
  pull(tab, (100, 100), (100, 140))
  tab.click("Show me a fix")
  other.click("Invert")
  expect tab.is_enabled("Undo")
  tab.click("Undo")
  expect points(tab) == lifted
}

test "another tab's edit ends the drag and the steps of just its own scene, and is never undone" {
  set_time_limit(120s)
  edited = each("Misty lake", "Test chart", "Lighthouse")
  other = open_page()
  pull(other, (100, 100), (100, 140))
  other.click(edited)

  tab = open_scene("Test chart")
  tab.click("Matte")
  tab.click("Misty lake")
  hold(tab, (200, 50), (200, 20))
  other.click("Invert")
  tab.pointer_up()

  for (title, at_first) in [("Misty lake", lifted), ("Test chart", diagonal)] {
    tab.click(title)
    expect tab.is_disabled("Undo") == (title == edited)
    tab.press("ctrl+z")
    if title != edited { expect points(tab) == at_first }
  }

  tab.click(edited)
  expect points(tab) == [(0, 255), (255, 0)] and points(other) == points(tab)
}

test "the curves can still be edited if they can't be read or saved" {
  tab = open_page()
  tab.store(:local, "curves", `{"lake":{"master":{"points":[]}}}`)
  tab.set_storage_full(true)
  expect points(tab) == diagonal
  pull(tab, (100, 100), (100, 140))
  expect points(tab) == lifted
  tab.click("Undo")
  expect points(tab) == diagonal
}

test "a saved curve is used only if it has 2 to 16 points, in order" {
  set_time_limit(120s)
  tab = open_page()
  cases: List<(List<Int>, Bool)> = [
    ([5, 9], true),
    (List.filled_by(16, input => Int(input)), true),
    (List.filled_by(17, input => Int(input)), false),
    ([5], false),
    ([5, 5], false),
    ([9, 5], false),
    ([5, 256], false),
  ]

  for (inputs, is_used) in cases {
    written = inputs.map(input => `{"output":7,"input":` + "{input}" + `}`).join(",")
    tab.store(:local, "curves", `{"lake":{"master":{"points":[` + written + `]}}}`)
    tab.reload()
    expect points(tab) == if is_used { inputs.map(input => (input, 7)) } else { diagonal }
  }
}
