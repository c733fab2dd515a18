import test_tabs { css, role, wait }
import ../steps {
  color_points, cost_figures, diagonal, expect_picked_postcard, hold, open_scene, pick_at, pick_six,
  picked_postcard, points, postcard_readings, readings, restored, said,
}

with test_tabs

test "a black, a gray and a white restore Old postcard, and the costs show what they clip" {
  set_time_limit(120s)
  tab = picked_postcard()
  expect_picked_postcard(tab)
  expect restored(tab) == "93% restored"
  expect cost_figures(tab)[..2] == ["0.5% 2,520 pixels", "0.9% 5,014 pixels"]
}

test "a removal rebuilds the curves, and Undo and Redo bring back samples and curves together" {
  set_time_limit(120s)
  tab = picked_postcard()
  tab.click(role(:tab, "Red"))
  tab.click("Remove Black")
  expect points(tab) == [(0, 0), (169, 164), (240, 255)]
  tab.click("Remove White")
  expect points(tab) == [(0, 0), (169, 135), (255, 255)]
  expect readings(tab) == ["Gray 1: 169 118 135 → 135 135 135, Neutral"]

  for _ in 0..2 { tab.click("Undo") }
  expect_picked_postcard(tab)
  tab.click("Redo")
  expect points(tab) == [(0, 0), (135, 164), (190, 255)] and readings(tab).size == 2
}

test "Show me a fix and Start over clear the samples, and one Undo brings them back" {
  set_time_limit(120s)
  tab = picked_postcard()
  for clearing in ["Show me a fix", "Start over"] {
    tab.click(clearing)
    expect readings(tab) == [] and tab.has_text(css(".readings"), "is listed here")
    tab.click("Undo")
    expect_picked_postcard(tab)
  }
}

test "Pool hall's grays work together, and a refused pick changes nothing" {
  set_time_limit(120s)
  tab = open_scene("Pool hall")
  pick_at(tab, "gray", 270, 414)
  expect restored(tab) == "71% restored"
  pick_at(tab, "gray", 619, 265)
  pick_at(tab, "gray", 601, 321)
  three: List<Text> = [
    "Gray 1: 48 18 2 → 25 25 25, Neutral",
    "Gray 2: 151 112 58 → 118 118 118, Neutral",
    "Gray 3: 205 180 136 → 182 182 182, Neutral",
  ]

  curves = color_points(tab)
  expect readings(tab) == three and restored(tab) == "85% restored"
  expect curves[2] == [(0, 0), (2, 25), (58, 118), (136, 182), (255, 255)]

  pick_at(tab, "gray", 450, 560)
  expect said(tab).contains("(67, 111, 70) clashes with Gray 2")
  pick_at(tab, "gray", 143, 435)
  expect said(tab).contains("(150, 112, 58) clashes with Gray 2")
  pick_at(tab, "black", 195, 475)
  expect said(tab).contains("(98, 58, 18) clashes with Gray 1 (48, 18, 2). It must be darker in")
  expect readings(tab) == three and color_points(tab) == curves
  tab.click("Undo")
  expect readings(tab) == three[..2]
  tab.click("Redo")

  pick_at(tab, "gray", 195, 475)
  expect readings(tab)[1] == "Gray 2: 98 58 18 → 65 65 65, Neutral"
  pick_at(tab, "gray", 305, 367)
  expect said(tab) == "A scene holds 4 grays. Remove one to make room."
  expect readings(tab).size == 4 and tab.attribute("Pick a gray", "aria-pressed") == "true"
}

test "picks leave the master alone, readings go through it, and a new black replaces the old" {
  set_time_limit(120s)
  tab = open_scene("Test chart")
  tab.click("Lighten")
  pick_at(tab, "black", 200, 200)
  pick_at(tab, "gray", 370, 200)
  pick_at(tab, "white", 700, 200)
  expect points(tab) == [(0, 0), (104, 152), (255, 255)]
  expect color_points(tab) == List.filled(3, [(51, 0), (102, 85), (204, 255)])
  expect readings(tab)[1] == "Gray 1: 102 102 102 → 131 131 131, Neutral"

  pick_at(tab, "black", 122, 200)
  expect color_points(tab) == List.filled(3, [(26, 0), (102, 109), (204, 255)])
  expect readings(tab).size == 3 and readings(tab)[0] == "Black: 26 26 26 → 0 0 0, Neutral"
}

test "a preset leaves the samples and rebuilds nothing, and the next removal mends the curves" {
  set_time_limit(120s)
  tab = open_scene("Test chart")
  for x in [200, 370, 532] { pick_at(tab, "gray", x, 200) }
  tab.click(role(:tab, "Green"))
  tab.click("Invert")
  expect readings(tab).size == 3 and readings(tab)[0] == "Gray 1: 51 51 51 → 51 204 51, Not neutral"
  tab.click("Remove Gray 3")
  expect color_points(tab) == List.filled(3, [(0, 0), (51, 51), (102, 102), (255, 255)])
}

test "a black and a white that change no curve are still steps, and Start over clears them" {
  set_time_limit(120s)
  tab = open_scene("Test chart")
  pick_at(tab, "black", 40, 200)
  pick_at(tab, "white", 860, 200)
  expect color_points(tab) == List.filled(3, diagonal)
  expect cost_figures(tab) == ["0% 0 pixels"; 4]
  tab.click("Start over")
  expect tab.is_disabled("Start over")
  for count in [0, 2, 1] {
    expect readings(tab).size == count
    tab.click("Undo")
  }

  expect readings(tab) == [] and tab.is_disabled("Undo")
}

test "a reading follows a drag, and goes back if that's called off" {
  tab = open_scene("Test chart")
  pick_at(tab, "gray", 370, 200)
  tab.click(role(:tab, "Blue"))
  hold(tab, (102, 102), (102, 140))
  expect readings(tab) == ["Gray 1: 102 102 102 → 102 102 140, Not neutral"]
  tab.press("escape")
  expect readings(tab) == ["Gray 1: 102 102 102 → 102 102 102, Neutral"]
}

test "the keys can remove a sample, and don't lose their place" {
  tab = open_scene("Test chart")
  pick_at(tab, "gray", 370, 200)
  tab.press_in("Remove Gray 1", "enter")
  expect readings(tab) == [] and tab.is_focused(css(".readings"))
}

test "a double click removes one sample, as one step, and a later click removes the next" {
  set_time_limit(120s)
  tab = picked_postcard()
  tab.double_click("Remove Black")
  expect readings(tab)
    == ["Gray 1: 169 118 135 → 164 164 164, Neutral", "White: 240 198 190 → 255 255 255, Neutral"]
  tab.click("Undo")
  expect readings(tab) == postcard_readings
  tab.click("Remove Black")
  wait(1s)
  tab.pointer_down()
  tab.pointer_up()
  expect readings(tab) == ["White: 240 198 190 → 255 255 255, Neutral"]
}

type Presses = double_click | double_tap | two_clicks | two_enters

test "on any sample's button, each press that's meant removes one sample, as one step" {
  set_time_limit(180s)
  tab = open_scene("Test chart")
  tab.resize(each(1280, 390), 800)
  pick_six(tab)
  six = readings(tab)
  for presses in Presses.all {
    for at, name in ["Black", "Gray 1", "Gray 2", "Gray 3", "Gray 4"] {
      button = css(".readings li:nth-child({at + 1}) button")
      expect tab.name_of(button) == "Remove {name}"
      wait(1s)
      match presses {
        :double_click => tab.double_click(button)
        :double_tap => for _ in 0..2 { tab.tap(button) }
        :two_clicks => for _ in 0..2 {
          tab.click(button)
          wait(1s)
        }
        :two_enters => {
          tab.press_in(button, "enter")
          tab.press("enter")
        }
      }

      meant = if presses is (:double_click | :double_tap) { 1 } else { 2 }
      expect originals(readings(tab)) == originals(six[..at] + six[at + meant..])
      for _ in 0..meant { tab.press("ctrl+z") }
      expect readings(tab) == six
    }
  }
}

// The grays' names, and all the adjusted levels, change with each removal.
fn originals(shown: [Text]) -> List<Text> {
  shown.map(reading => (reading.cut(':').1 else "").cut_text("→").0)
}
