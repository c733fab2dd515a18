import test_tabs { css, role, wait }
import ../steps {
  hold, open_scene, pick_at, pick_six, picked_postcard, postcard_readings, readings,
}

with test_tabs

test "a reading follows a drag, and goes back if that's called off" {
  tab = open_scene("Test chart")
  pick_at(tab, "gray", 370, 200)
  tab.click(role(:tab, "Blue"))
  hold(tab, (102, 102), (102, 140))
  expect readings(tab) == ["Gray 1: 102 102 102 → 102 102 140, Not neutral"]
  tab.press("escape")
  expect readings(tab) == ["Gray 1: 102 102 102 → 102 102 102, Neutral"]
}

test "the keys can remove a sample, and don't lose their place" {
  tab = open_scene("Test chart")
  pick_at(tab, "gray", 370, 200)
  tab.press_in("Remove Gray 1", "enter")
  expect readings(tab) == [] and tab.is_focused(css(".readings"))
}

test "a double click removes one sample, as one step, and a later click removes the next" {
  set_time_limit(120s)
  tab = picked_postcard()
  tab.double_click("Remove Black")
  expect readings(tab)
    == ["Gray 1: 169 118 135 → 164 164 164, Neutral", "White: 240 198 190 → 255 255 255, Neutral"]
  tab.click("Undo")
  expect readings(tab) == postcard_readings
  tab.click("Remove Black")
  wait(1s)
  tab.pointer_down()
  tab.pointer_up()
  expect readings(tab) == ["White: 240 198 190 → 255 255 255, Neutral"]
}

type Presses = double_click | double_tap | two_clicks | two_enters

test "on any sample's button, each press that's meant removes one sample, as one step" {
  set_time_limit(180s)
  tab = open_scene("Test chart")
  tab.resize(each(1280, 390), 800)
  pick_six(tab)
  six = readings(tab)
  for presses in Presses.all {
    for at, name in ["Black", "Gray 1", "Gray 2", "Gray 3", "Gray 4"] {
      button = css(".readings li:nth-child({at + 1}) button")
      expect tab.name_of(button) == "Remove {name}"
      wait(1s)
      match presses {
        :double_click => tab.double_click(button)
        :double_tap => for _ in 0..2 { tab.tap(button) }
        :two_clicks => for _ in 0..2 {
          tab.click(button)
          wait(1s)
        }
        :two_enters => {
          tab.press_in(button, "enter")
          tab.press("enter")
        }
      }

      meant = if presses is (:double_click | :double_tap) { 1 } else { 2 }
      expect originals(readings(tab)) == originals(six[..at] + six[at + meant..])
      for _ in 0..meant { tab.press("ctrl+z") }
      expect readings(tab) == six
    }
  }
}

// The grays' names, and all the adjusted levels, change with each removal.
fn originals(shown: [Text]) -> List<Text> {
  shown.map(reading => (reading.cut(':').1 else "").cut_text("→").0)
}
