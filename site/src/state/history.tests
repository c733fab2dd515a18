// What counts as one step for Undo and Redo.
import test_tabs { BrowserTab }
import ../steps {
  diagonal, hold_slider, lifted, open_page, points, pull, set_strength, strength, thumb_x,
}

with test_tabs

test "a whole drag is one step, and a click on a point is none" {
  tab = open_page()
  pull(tab, (2, 2), (2, 2))
  expect tab.is_disabled("Undo")
  pull(tab, (100, 100), (100, 140))
  tab.press("ctrl+z")
  expect points(tab) == diagonal and tab.is_disabled("Undo")
  tab.press("ctrl+shift+z")
  expect points(tab) == lifted and tab.is_disabled("Redo")
}

test "a drag that ends where it began is no step, and leaves the slider free" {
  tab = open_page()
  set_strength(tab, 60)
  hold_slider(tab, [20, 60])
  tab.pointer_up()
  tab.click("Undo")
  expect strength(tab) == 100 and tab.is_disabled("Undo")
}

test "a finger's drag is one step, and so is each tap" {
  tab = open_page()
  tab.finger_down("Strength", thumb_x(tab, 100), 12.0)
  for percent in [20, 40] { tab.finger_move("Strength", thumb_x(tab, percent), 12.0) }
  tab.finger_up()
  for percent in [70, 10] {
    tab.finger_down("Strength", thumb_x(tab, percent), 12.0)
    tab.finger_up()
  }

  for percent in [10, 70, 40] {
    expect strength(tab) == percent
    tab.click("Undo")
  }

  expect strength(tab) == 100 and tab.is_disabled("Undo")
}

test "a held arrow key is one step" {
  tab = open_page()
  pull(tab, (100, 100), (100, 140))
  tab.key_down("up")
  for _ in 0..3 { tab.key_repeat("up") }
  tab.key_up("up")
  expect points(tab)[1] == (100, 144)
  tab.click("Undo")
  expect points(tab) == lifted
}

test "each press of a key is one step, however long it's held" {
  tab = open_page()
  tab.focus("Strength")
  for key in ["left", "down", "pagedown"] {
    tab.key_down(key)
    for _ in 0..3 { tab.key_repeat(key) }
    tab.key_up(key)
  }

  tab.press("right")
  tab.press("home")
  for percent in [0, 53, 52, 92, 96] {
    expect strength(tab) == percent
    tab.press("ctrl+z")
  }

  expect strength(tab) == 100 and tab.is_disabled("Undo")
}

test "an arrow key that went down before Ctrl was let go is a step too" {
  tab = open_page()
  pull(tab, (100, 100), (100, 140))
  pull(tab, (100, 140), (100, 180))
  tab.press("ctrl+z")
  hold_up_after_ctrl(tab)
  expect points(tab)[1] == (100, 142)
  expect tab.is_disabled("Redo")
  tab.click("Undo")
  expect points(tab) == lifted
}

// The key's first press does nothing, and then it repeats twice.
fn hold_up_after_ctrl(tab: BrowserTab) {
  tab.key_down("ctrl")
  tab.key_down("up")
  tab.key_up("ctrl")
  for _ in 0..2 { tab.key_repeat("up") }
  tab.key_up("up")
}

test "a held key's repeats begin a new step after Undo or another change" {
  set_time_limit(120s)
  tab = open_page()
  pull(tab, (100, 100), (100, 140))
  tab.key_down("up")
  tab.key_repeat("up")
  is_undone = each(true, false)
  if is_undone { tab.press("ctrl+z") } else { pull(tab, (100, 142), (100, 180)) }
  between = points(tab)
  expect between[1] == (100, if is_undone { 140 } else { 180 })
  for _ in 0..2 { tab.key_repeat("up") }
  tab.key_up("up")
  expect points(tab)[1].1 == between[1].1 + 2
  tab.click("Undo")
  expect points(tab) == between
}

type Move = type_number | hold_key | hold_key_after_ctrl | undo | redo

test "Undo and Redo agree with a plain list of versions, after each move and pair of moves" {
  set_time_limit(120s)
  tab = open_page()
  var versions: List<Int> = [0], at = 0
  for move in Move.all.flat_map(first => Move.all.flat_map(second => [first, second])) {
    raised = versions[at] + 2
    tab.focus("Point 1")
    match move {
      :type_number => {
        tab.type("Output", "{raised}")
        tab.press("enter")
      }
      :hold_key => {
        tab.key_down("up")
        tab.key_repeat("up")
        tab.key_up("up")
      }
      :hold_key_after_ctrl => hold_up_after_ctrl(tab)
      :undo => tab.press("ctrl+z")
      :redo => tab.press("ctrl+shift+z")
    }

    if move is not (:undo | :redo) { versions = versions[..at + 1] + [raised] }
    at = if move == :undo { max(at - 1, 0) } else { min(at + 1, versions.size - 1) }
    expect tab.value("Output") == "{versions[at]}"
    expect tab.is_enabled("Redo") == (at + 1 < versions.size)
  }

  for earlier in reverse versions[..at] {
    tab.click("Undo")
    expect tab.value("Output") == "{earlier}"
  }

  expect tab.is_disabled("Undo")
}

test "each scene has its own steps to undo" {
  tab = open_page()
  tab.click("Invert")
  tab.click("Test chart")
  expect tab.is_disabled("Undo")
  tab.click("Misty lake")
  tab.click("Undo")
  expect points(tab) == diagonal
}
