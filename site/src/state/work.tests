// Saving each scene's work, opening what was saved, and following other tabs.
import json
import test_tabs { BrowserTab, wait }
import ../steps {
  color_points, costs, diagonal, expect_picked_postcard, hold, hold_slider, lifted, open_page,
  open_scene, picked_postcard, point_to_thumb, points, pull, readings, restored, set_strength,
  strength,
}

with test_tabs

// Saves Misty lake's work as another tab would. Its fields are written by hand, and not by the
// page's own code, so that these tests notice if the format changes.
fn store_lake(tab: BrowserTab, written: [Text]) {
  tab.store(:local, "curves", `{"lake":{` + written.join(",") + `}}`)
}

fn open_saved_lake(tab: BrowserTab, written: [Text]) {
  store_lake(tab, written)
  tab.reload()
}

fn curve_field(name: Str, pairs: [(Int, Int)]) -> Text {
  written = pairs.map(((input, output)) => json.fill(`{"input":?,"output":?}`, input, output))
  `"` + name + `":{"points":[` + written.join(",") + `]}`
}

// Each sample is a kind, and the level of all three of its channels.
fn samples_field(picks: [(Str, Int)]) -> Text {
  written = picks.map(((kind, level)) => {
    color = json.fill(`{"red":?,"green":?,"blue":?}`, level, level, level)
    `{"kind":"` + kind + `","x":1,"y":2,"color":` + color + `}`
  })

  `"samples":{"all":[` + written.join(",") + `]}`
}

fn strength_field(percent: Int) -> Text { "\"strength\":{percent}" }

test "each scene keeps its own curves" {
  tab = open_page()
  pull(tab, (100, 100), (100, 140))
  tab.click("Test chart")
  expect points(tab) == diagonal
  tab.click("Misty lake")
  expect points(tab) == [(0, 0), (100, 140), (255, 255)]
}

test "the scene and its curves are still there after a reload" {
  tab = open_page()
  tab.click("Test chart")
  pull(tab, (100, 100), (100, 140))
  tab.reload()
  expect tab.attribute("Test chart", "aria-pressed") == "true" and points(tab) == lifted
}

test "samples outlast a reload, belong to their scene, and are followed by another tab" {
  set_time_limit(120s)
  other = open_scene("Old postcard")
  tab = picked_postcard()
  expect_picked_postcard(other)
  tab.reload()
  expect_picked_postcard(tab)

  // The other tab's steps would bring back what this one has removed.
  other.click("Remove White")
  tab.click("Remove Black")
  expect readings(other) == ["Gray 1: 169 118 135 → 135 135 135, Neutral"]
  expect other.is_disabled("Undo")
  tab.click("Test chart")
  expect readings(tab) == []
}

test "a whole drag is one step, and each scene's Strength is saved and followed by another tab" {
  set_time_limit(120s)
  (other, tab) = (open_scene("Lighthouse"), open_scene("Lighthouse"))
  hold_slider(tab, [20, 40])
  tab.pointer_up()
  expect strength(other) == 40
  tab.click("Undo")
  expect strength(tab) == 100 and tab.is_disabled("Undo")
  tab.click("Redo")
  expect strength(tab) == 40

  tab.reload()
  expect strength(tab) == 40 and strength(other) == 40
  other.click("Pool hall")
  expect strength(other) == 100
  tab.click("Start over")
  expect strength(tab) == 100 and tab.is_disabled("Start over")
}

test "work with every field opens as it was saved" {
  tab = open_page()
  curves: List<(Str, List<(Int, Int)>)> = [
    ("master", lifted),
    ("red", [(9, 0), (255, 255)]),
    ("green", diagonal),
    ("blue", lifted),
  ]
  open_saved_lake(
    tab,
    curves.map(((name, pairs)) => curve_field(name, pairs))
      + [samples_field([("black", 0)]), strength_field(60)],
  )
  expect points(tab) == lifted and color_points(tab) == [[(9, 0), (255, 255)], diagonal, lifted]
  expect readings(tab) == ["Black: 0 0 0 → 0 0 0, Neutral"] and strength(tab) == 60
}

test "curves that were saved before there were samples open with none" {
  tab = open_page()
  open_saved_lake(tab, [curve_field("red", [(0, 0), (99, 7), (255, 255)])])
  expect color_points(tab)[0] == [(0, 0), (99, 7), (255, 255)] and readings(tab) == []
}

test "work that was saved before there was a Strength opens at 100" {
  tab = open_page()
  open_saved_lake(tab, [curve_field("master", [(110, 0), (180, 255)]), samples_field([])])
  wait(50ms)
  expect strength(tab) == 100 and restored(tab) == "17% restored"
  expect costs(tab) == ["108,526", "31,679", "78,345", "0"]
}

test "a saved curve is used only if it has 2 to 16 points, in order" {
  set_time_limit(120s)
  tab = open_page()
  cases: List<(List<Int>, Bool)> = [
    ([5, 9], true),
    (List.filled_by(16, input => Int(input)), true),
    (List.filled_by(17, input => Int(input)), false),
    ([5], false),
    ([5, 5], false),
    ([9, 5], false),
    ([5, 256], false),
  ]

  for (inputs, is_used) in cases {
    pairs = inputs.map(input => (input, 7))
    open_saved_lake(tab, [curve_field("master", pairs)])
    expect points(tab) == if is_used { pairs } else { diagonal }
  }
}

test "saved samples are used only if they could have been picked" {
  set_time_limit(120s)
  tab = open_page()
  cases: List<(List<(Str, Int)>, Bool)> = [
    ([("black", 0), ("gray", 1), ("gray", 2), ("gray", 3), ("gray", 4), ("white", 255)], true),
    ([("gray", 1), ("gray", 2), ("gray", 3), ("gray", 4), ("gray", 5)], false),
    ([("gray", 9), ("gray", 9)], false),
    ([("black", 5), ("black", 9)], false),
    ([("gray", 255)], false),
  ]

  for (picks, is_used) in cases {
    open_saved_lake(tab, [samples_field(picks)])
    expect readings(tab).size == if is_used { picks.size } else { 0 }
  }
}

test "a saved Strength is used only if it's from 0 to 100" {
  set_time_limit(120s)
  tab = open_page()
  for (written, used) in [(0, 0), (-1, 100), (99, 99), (101, 100)] {
    open_saved_lake(tab, [strength_field(written)])
    expect strength(tab) == used
  }
}

test "the curves can still be edited if they can't be read or saved" {
  tab = open_page()
  store_lake(tab, [curve_field("master", [])])
  tab.set_storage_full(true)
  expect points(tab) == diagonal
  pull(tab, (100, 100), (100, 140))
  expect points(tab) == lifted
  tab.click("Undo")
  expect points(tab) == diagonal
}

test "another tab's change ends a drag here, and can't be undone from here" {
  (tab, other) = (open_page(), open_page())
  tab.click("Matte")
  hold(tab, (128, 30), (128, 20))
  other.click("Invert")
  tab.pointer_up()
  expect points(tab) == [(0, 255), (255, 0)] and tab.is_disabled("Undo")
}

test "another tab's change ends a drag here even before this tab has saved anything" {
  tab = open_page()
  hold(tab, (128, 30), (128, 20))
  store_lake(tab, [curve_field("master", [(0, 255), (255, 0)])])
  tab.pointer_up()
  expect points(tab) == [(0, 255), (255, 0)]
}

test "another tab's change ends a drag here, but only if it's to this scene" {
  set_time_limit(120s)
  edited = each("Misty lake", "Test chart")
  (other, tab) = (open_scene(edited), open_page())
  hold_slider(tab, [20])
  set_strength(other, 70)
  point_to_thumb(tab, 40)
  tab.pointer_up()
  expect strength(other) == 70
  expect strength(tab) == if edited == "Misty lake" { 70 } else { 40 }
  expect tab.is_disabled("Undo") == (edited == "Misty lake")
}

test "work on another scene in another tab doesn't take Undo away here" {
  set_time_limit(120s)
  (tab, other) = (open_page(), open_scene("Test chart"))
  pull(tab, (100, 100), (100, 140))
  tab.click("Show me a fix")
  other.click("Invert")
  expect tab.is_enabled("Undo")
  tab.click("Undo")
  expect points(tab) == lifted
}

test "another tab's edit ends the drag and the steps of just its own scene, and is never undone" {
  set_time_limit(120s)
  edited = each("Misty lake", "Test chart", "Lighthouse")
  other = open_page()
  pull(other, (100, 100), (100, 140))
  other.click(edited)

  tab = open_scene("Test chart")
  tab.click("Matte")
  tab.click("Misty lake")
  hold(tab, (200, 50), (200, 20))
  other.click("Invert")
  tab.pointer_up()

  for (title, at_first) in [("Misty lake", lifted), ("Test chart", diagonal)] {
    tab.click(title)
    expect tab.is_disabled("Undo") == (title == edited)
    tab.press("ctrl+z")
    if title != edited { expect points(tab) == at_first }
  }

  tab.click(edited)
  expect points(tab) == [(0, 255), (255, 0)] and points(other) == points(tab)
}
