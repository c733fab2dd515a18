// Picking and removing samples.
import test_tabs { BrowserTab, css, role, wait }
import ../scenes/lesson
import ../scenes/scene { Scene }
import ../steps {
  Pointer, click_pixel, color_points, cost_figures, diagonal, expect_picked_postcard, marker_miss,
  open_page, open_scene, pick_at, picked_postcard, pixel, point_at_pixel, points, probe, pull,
  readings, restored, restored_bar, said, set_strength, strength, tap_pixel, word_box,
}

with test_tabs

fn is_gray(found: (Int, Int, Int)) -> Bool { found.0 == found.1 == found.2 }

// What a pick or removal does to the curves.

test "clicking the cue ball puts a point on each color curve, and makes it gray" {
  tab = open_scene("Pool hall")
  (red, green, blue) = pixel(tab, "adjusted", 200, 400)
  expect red > blue + 40
  tab.click("Lighten")
  tab.click("Pick a gray")
  click_pixel(tab, 200, 400)
  expect is_gray(pixel(tab, "adjusted", 200, 400))
  expect tab.has_text(css(".toast"), "was {red}, {green}, {blue}.")

  target = (299 * red + 587 * green + 114 * blue + 500) / 1000
  for (name, level) in [("Red", red), ("Green", green), ("Blue", blue)] {
    tab.click(role(:tab, name))
    expect points(tab) == [(0, 0), (level, target), (255, 255)]
  }

  tab.click("Undo")
  expect points(tab) == diagonal
}

test "the page says what a black did, and that a spot was gray already" {
  tab = open_scene("Test chart")
  pick_at(tab, "gray", 370, 200)
  expect said(tab)
    == "That spot was already gray in the original. Each color curve now has a point to keep it so."
  pick_at(tab, "black", 200, 200)
  expect said(tab)
    == "That spot was 51, 51, 51. Each color curve now starts there, and takes it to 0."
  expect color_points(tab) == List.filled(3, [(51, 0), (102, 64), (255, 255)])
}

test "a black, a gray and a white restore Old postcard, and the costs show what they clip" {
  set_time_limit(120s)
  tab = picked_postcard()
  expect_picked_postcard(tab)
  expect restored(tab) == "93% restored"
  expect cost_figures(tab)[..2] == ["0.5% 2,520 pixels", "0.9% 5,014 pixels"]
}

test "the three rings' own spots restore 90% of Old postcard or more" {
  tab = open_scene("Old postcard")
  for kind in ["gray", "black", "white"] {
    tab.press_in("Pick a {kind}", "enter")
    tab.press("enter")
  }

  expect restored_bar(tab) >= 90
}

test "a pick keeps the master and the ends that were set, and goes by the original's color" {
  tab = open_scene("Test chart")
  tab.click("Lighten")
  tab.click(role(:tab, "Red"))
  pull(tab, (255, 255), (170, 255))
  tab.click("Pick a gray")
  click_pixel(tab, 370, 220)

  // That step is 102, and its red has become 153, which adds 0.299 of 51 to its brightness.
  expect points(tab) == [(0, 0), (102, 117), (170, 255)]
  tab.click(role(:tab, "Master"))
  expect points(tab) == [(0, 0), (104, 152), (255, 255)]
}

test "picks leave the master alone, readings go through it, and a new black replaces the old" {
  set_time_limit(120s)
  tab = open_scene("Test chart")
  tab.click("Lighten")
  pick_at(tab, "black", 200, 200)
  pick_at(tab, "gray", 370, 200)
  pick_at(tab, "white", 700, 200)
  expect points(tab) == [(0, 0), (104, 152), (255, 255)]
  expect color_points(tab) == List.filled(3, [(51, 0), (102, 85), (204, 255)])
  expect readings(tab)[1] == "Gray 1: 102 102 102 → 131 131 131, Neutral"

  pick_at(tab, "black", 122, 200)
  expect color_points(tab) == List.filled(3, [(26, 0), (102, 109), (204, 255)])
  expect readings(tab).size == 3 and readings(tab)[0] == "Black: 26 26 26 → 0 0 0, Neutral"
}

test "an end that was set by hand stays, unless it's in the way of the black" {
  tab = open_scene("Test chart")
  for (name, input) in [("Red", 170), ("Green", 230)] {
    tab.click(role(:tab, name))
    pull(tab, (255, 255), (input, 255))
  }

  pick_at(tab, "black", 700, 200)
  expect color_points(tab)
    == [[(204, 0), (255, 255)], [(204, 0), (230, 255)], [(204, 0), (255, 255)]]
}

test "a black and a white that change no curve are still steps, and Start over clears them" {
  set_time_limit(120s)
  tab = open_scene("Test chart")
  pick_at(tab, "black", 40, 200)
  pick_at(tab, "white", 860, 200)
  expect color_points(tab) == List.filled(3, diagonal)
  expect cost_figures(tab) == ["0% 0 pixels"; 4]
  tab.click("Start over")
  expect tab.is_disabled("Start over")
  for count in [0, 2, 1] {
    expect readings(tab).size == count
    tab.click("Undo")
  }

  expect readings(tab) == [] and tab.is_disabled("Undo")
}

test "a removal rebuilds the curves, and Undo and Redo bring back samples and curves together" {
  set_time_limit(120s)
  tab = picked_postcard()
  tab.click(role(:tab, "Red"))
  tab.click("Remove Black")
  expect points(tab) == [(0, 0), (169, 164), (240, 255)]
  tab.click("Remove White")
  expect points(tab) == [(0, 0), (169, 135), (255, 255)]
  expect readings(tab) == ["Gray 1: 169 118 135 → 135 135 135, Neutral"]

  for _ in 0..2 { tab.click("Undo") }
  expect_picked_postcard(tab)
  tab.click("Redo")
  expect points(tab) == [(0, 0), (135, 164), (190, 255)] and readings(tab).size == 2
}

test "a preset leaves the samples and rebuilds nothing, and the next removal mends the curves" {
  set_time_limit(120s)
  tab = open_scene("Test chart")
  for x in [200, 370, 532] { pick_at(tab, "gray", x, 200) }
  tab.click(role(:tab, "Green"))
  tab.click("Invert")
  expect readings(tab).size == 3 and readings(tab)[0] == "Gray 1: 51 51 51 → 51 204 51, Not neutral"
  tab.click("Remove Gray 3")
  expect color_points(tab) == List.filled(3, [(0, 0), (51, 51), (102, 102), (255, 255)])
}

test "Show me a fix and Start over clear the samples, and one Undo brings them back" {
  set_time_limit(120s)
  tab = picked_postcard()
  for clearing in ["Show me a fix", "Start over"] {
    tab.click(clearing)
    expect readings(tab) == [] and tab.has_text(css(".readings"), "is listed here")
    tab.click("Undo")
    expect_picked_postcard(tab)
  }
}

// The picks that are refused.

test "a second gray joins the first, and one that's out of order is refused" {
  set_time_limit(120s)
  tab = open_scene("Test chart")
  tab.click(role(:tab, "Red"))
  pull(tab, (255, 255), (170, 255))
  pick_at(tab, "gray", 200, 200)
  pick_at(tab, "gray", 370, 200)
  both: List<(Int, Int)> = [(0, 0), (51, 59), (102, 117), (170, 255)]
  expect points(tab) == both

  tab.reload()
  tab.click(role(:tab, "Red"))
  pick_at(tab, "gray", 360, 220)
  expect said(tab)
    == "That spot (102, 102, 102) clashes with Gray 2 (102, 102, 102). It must be "
      + "darker in all three channels, or brighter in all three."
  expect tab.attribute("Pick a gray", "aria-pressed") == "true"
  expect points(tab) == both and tab.is_disabled("Undo")
}

test "Pool hall's grays work together, and a refused pick changes nothing" {
  set_time_limit(120s)
  tab = open_scene("Pool hall")
  pick_at(tab, "gray", 270, 414)
  expect restored(tab) == "71% restored"
  pick_at(tab, "gray", 619, 265)
  pick_at(tab, "gray", 601, 321)
  three: List<Text> = [
    "Gray 1: 48 18 2 → 25 25 25, Neutral",
    "Gray 2: 151 112 58 → 118 118 118, Neutral",
    "Gray 3: 205 180 136 → 182 182 182, Neutral",
  ]

  curves = color_points(tab)
  expect readings(tab) == three and restored(tab) == "85% restored"
  expect curves[2] == [(0, 0), (2, 25), (58, 118), (136, 182), (255, 255)]

  pick_at(tab, "gray", 450, 560)
  expect said(tab).contains("(67, 111, 70) clashes with Gray 2")
  pick_at(tab, "gray", 143, 435)
  expect said(tab).contains("(150, 112, 58) clashes with Gray 2")
  pick_at(tab, "black", 195, 475)
  expect said(tab).contains("(98, 58, 18) clashes with Gray 1 (48, 18, 2). It must be darker in")
  expect readings(tab) == three and color_points(tab) == curves
  tab.click("Undo")
  expect readings(tab) == three[..2]
  tab.click("Redo")

  pick_at(tab, "gray", 195, 475)
  expect readings(tab)[1] == "Gray 2: 98 58 18 → 65 65 65, Neutral"
  pick_at(tab, "gray", 305, 367)
  expect said(tab) == "A scene holds 4 grays. Remove one to make room."
  expect readings(tab).size == 4 and tab.attribute("Pick a gray", "aria-pressed") == "true"
}

test "a clipped spot is refused, and Escape puts the picker away" {
  tab = open_scene("Test chart")
  tab.click("Pick a gray")
  click_pixel(tab, 870, 200)
  expect tab.has_text(css(".toast"), "already clipped")
  expect tab.attribute("Pick a gray", "aria-pressed") == "true"
  tab.press("escape")
  click_pixel(tab, 300, 420)
  expect tab.is_disabled("Undo")
}

test "a black at 255 and a white at 0 are refused, and the picker stays on" {
  tab = open_scene("Test chart")
  pick_at(tab, "black", 860, 200)
  expect said(tab) == "That spot has a channel at 255, so it can't be the black. Try a shadow."
  expect tab.attribute("Pick a black", "aria-pressed") == "true"
  pick_at(tab, "white", 450, 265)
  expect said(tab) == "That spot has a channel at 0, so it can't be the white. Try a highlight."
  expect tab.attribute("Pick a white", "aria-pressed") == "true"
  expect tab.is_disabled("Undo") and tab.is_disabled("Start over")
}

test "a clash with the black or the white says which way the spot must go" {
  tab = open_scene("Test chart")
  pick_at(tab, "black", 200, 200)
  pick_at(tab, "white", 700, 200)
  pick_at(tab, "gray", 122, 200)
  expect said(tab).ends_with("Black (51, 51, 51). It must be brighter in all three channels.")
  pick_at(tab, "gray", 779, 200)
  expect said(tab).ends_with("White (204, 204, 204). It must be darker in all three channels.")
  pick_at(tab, "white", 122, 200)
  expect said(tab).ends_with("Black (51, 51, 51). It must be brighter in all three channels.")
}

// What a pick or removal does to Strength.

fn was_told_of_reset(tab: BrowserTab) -> Bool {
  tab.texts(css(".toast"))
    .has("Strength is back at 100%, so that every sample comes out neutral. ×")
}

test "a pick that Strength would tint puts it back to 100 in the same step, and says so" {
  set_time_limit(120s)
  tab = open_scene("Pool hall")
  set_strength(tab, 50)
  pick_at(tab, "gray", 270, 414)
  expect strength(tab) == 100 and was_told_of_reset(tab)
  expect readings(tab) == ["Gray 1: 151 112 58 → 118 118 118, Neutral"]
  tab.click("Undo")
  expect strength(tab) == 50 and readings(tab) == []
}

test "easing off tints a sample, and Strength then outlasts a refused pick and the last removal" {
  set_time_limit(120s)
  tab = open_scene("Pool hall")
  pick_at(tab, "gray", 270, 414)
  set_strength(tab, 50)
  expect readings(tab) == ["Gray 1: 151 112 58 → 135 115 88, Not neutral"]
  pick_at(tab, "gray", 270, 414)
  expect strength(tab) == 50
  tab.click("Remove Gray 1")
  expect strength(tab) == 50 and readings(tab) == [] and not was_told_of_reset(tab)
}

test "a removal that would leave a sample tinted puts Strength back to 100 too" {
  set_time_limit(120s)
  tab = open_scene("Pool hall")
  pick_at(tab, "gray", 270, 414)
  pick_at(tab, "gray", 619, 265)
  set_strength(tab, 50)
  tab.click("Remove Gray 1")
  expect strength(tab) == 100 and was_told_of_reset(tab)
  expect readings(tab) == ["Gray 1: 151 112 58 → 118 118 118, Neutral"]
}

test "Add a point leaves Strength and the samples, and a removal then resets Strength in one step" {
  set_time_limit(120s)
  tab = open_scene("Old postcard")
  for kind in ["black", "gray", "white"] {
    tab.press_in("Pick a {kind}", "enter")
    tab.press("enter")
  }

  set_strength(tab, 60)
  tab.click(role(:tab, "Red"))
  tab.click("Add a point")
  four: List<(Int, Int)> = [(109, 0), (169, 119), (204, 186), (240, 255)]
  expect points(tab) == four and strength(tab) == 60 and not was_told_of_reset(tab)
  expect readings(tab)[1] == "Gray 1: 169 118 135 → 139 119 125, Not neutral"

  tab.click("Remove White")
  expect points(tab) == [(109, 0), (169, 91), (255, 255)]
  expect strength(tab) == 100 and was_told_of_reset(tab)
  tab.click("Undo")
  expect points(tab) == four and readings(tab).size == 3 and strength(tab) == 60
}

// Which pixel is picked.

test "a black and a white can each be picked by mouse, finger or keys" {
  set_time_limit(120s)
  pointer: Pointer? = each(some(:mouse), some(:finger), none)
  tab = open_scene("Test chart")

  // The rings start at 40, 198 and 859, 198.
  for (kind, x, key) in [("black", 120, "shift+right"), ("white", 779, "shift+left")] {
    tab.press_in("Pick a {kind}", "enter")
    if pointer is some(used) {
      used.click_pixel(tab, x, 198)
    } else {
      for _ in 0..8 { tab.press(key) }
      tab.press("enter")
    }

    expect tab.attribute("Pick a {kind}", "aria-pressed") == "false"
  }

  expect said(tab)
    == "That spot was 229, 229, 229. Each color curve now ends there, and takes it to 255."
  expect color_points(tab) == List.filled(3, [(26, 0), (229, 255)])
}

test "the suggested gray can be picked from the keyboard" {
  tab = open_scene("Snowy cabin")
  expect not is_gray(pixel(tab, "adjusted", 504, 510))
  tab.press_in("Pick a gray", "enter")
  expect tab.is_focused("Pick the snow")
  tab.press("enter")
  expect is_gray(pixel(tab, "adjusted", 504, 510))
}

test "a gray of one's own choosing can be traced and picked from the keyboard" {
  tab = open_scene("Test chart")
  tab.press_in("Pick a gray", "enter")
  for _ in 0..8 { tab.press("shift+left") }
  expect tab.texts(css("#readout")) == ["102 102 102 → 102 102 102"]
  tab.press("enter")
  tab.click(role(:tab, "Red"))
  expect points(tab) == [(0, 0), (102, 102), (255, 255)]
}

test "a click inside the ring makes that spot gray, and not the ring's middle" {
  tab = open_scene("Pool hall")
  tab.click("Pick a gray")
  click_pixel(tab, 279, 423)
  expect pixel(tab, "adjusted", 279, 423) == (97, 97, 97)
}

test "a spot that's picked while the scene is still being painted comes out gray" {
  tab = open_page()
  tab.click("Pick a gray")
  tab.click("Snowy cabin")
  click_pixel(tab, 600, 500)
  expect tab.attribute(css("#adjusted"), "width") == "180"
  wait(50ms)
  expect is_gray(pixel(tab, "adjusted", 600, 500))
}

test "a pick takes the very pixel that's pressed, wherever it is and however soon" {
  set_time_limit(120s)
  subject = each(Scene.pool, Scene.cabin)
  pointer = each(Pointer.all)
  ring = lesson.suggestion(subject, :gray).place
  tab = open_page()
  tab.click(subject.title)

  // The first is pressed while the preview is showing, and the middle two are inside the ring.
  for (across, down) in [(60, -15), (-8, 8), (9, -7), (0, 18)] {
    x = (ring.across * 900.0).to_int_clamped(0, 899) + across
    y = (ring.down * 600.0).to_int_clamped(0, 599) + down
    tab.click("Pick a gray")
    pointer.click_pixel(tab, x, y)
    wait(1s)
    picked = pixel(tab, "adjusted", x, y)
    tab.click("Undo")

    (red, green, blue) = pixel(tab, "adjusted", x, y)
    gray = (299 * red + 587 * green + 114 * blue + 500) / 1000
    expect picked == (gray, gray, gray)
  }
}

test "when zoomed in, a pan doesn't pick, and a click picks what's under it" {
  tab = open_scene("Test chart")
  tab.click("Pick a gray")
  tab.click("Zoom in")
  wait(1s)
  point_at_pixel(tab, 350, 300)
  tab.pointer_down()
  point_at_pixel(tab, 400, 330)
  tab.pointer_up()
  wait(1s)
  expect tab.is_disabled("Undo")

  click_pixel(tab, 370, 220)
  tab.click(role(:tab, "Red"))
  expect points(tab) == [(0, 0), (102, 102), (255, 255)]
}

test "a pick goes through a marker and its label, to the pixel that's under them" {
  set_time_limit(120s)
  pointer = each(Pointer.all)
  tab = open_scene("Test chart")
  pick_at(tab, "gray", 370, 60)
  for (x, y) in [(374, 60), (400, 76)] {
    tab.click("Pick a gray")
    pointer.click_pixel(tab, x, y)
    wait(1s)
    expect marker_miss(tab, tab.count(css(".marker")) - 1, x, y) < 0.5
  }
}

test "a pick goes through Split's words, to the pixel that's under them" {
  set_time_limit(120s)
  pointer = each(Pointer.all)
  tab = open_scene("Test chart")
  tab.click("Split")
  photo = tab.bounding_box(css(".layers"))
  for word in ["Before", "After"] {
    box = word_box(tab, word)
    x = ((box.x + box.width / 2.0 - photo.x) * 900.0 / photo.width).to_int_clamped(0, 899)
    y = ((box.y + box.height / 2.0 - photo.y) * 600.0 / photo.height).to_int_clamped(0, 599)
    tab.click("Pick a gray")
    pointer.click_pixel(tab, x, y)
    wait(1s)
    expect marker_miss(tab, tab.count(css(".marker")) - 1, x, y) < 0.5
  }
}

// What the page says of the pixel that's pointed at, and of the last pick.
fn findings(tab: BrowserTab) -> (List<Text>, List<Text?>, Text?) {
  (tab.texts(css("#readout")), probe(tab, "red"), tab.texts(css(".toast")).last())
}

test "the keys reach, trace and pick the same pixel as the mouse, and keep it in sight" {
  set_time_limit(120s)

  // The ring starts at 504, 510. The last two paths run into an edge.
  (path, x, y) = each(
    ([("left", 3), ("shift+right", 2), ("up", 4), ("down", 1)], 521, 507),
    ([("shift+down", 10), ("down", 1), ("up", 2), ("shift+left", 3)], 474, 597),
    ([("shift+up", 52), ("up", 1), ("right", 1), ("down", 1)], 505, 1),
  )
  tab = open_scene("Snowy cabin")
  tab.click("Pick a gray")
  point_at_pixel(tab, x, y)
  aimed = findings(tab)
  click_pixel(tab, x, y)
  picked = findings(tab)
  tab.press("ctrl+z")

  tab.reload()
  for _ in 0..2 { tab.press_in("Zoom in", "enter") }
  tab.press_in("Pick a gray", "enter")
  for (key, times) in path {
    for _ in 0..times { tab.press(key) }
  }

  wait(1s)
  expect tab.count(css(".probe")) == 3
  expect findings(tab) == aimed
  (ring, frame) = (tab.bounding_box(css(".suggestion")), tab.bounding_box(css(".photo")))
  expect 0.0 <= ring.x + ring.width / 2.0 - frame.x <= frame.width
  expect 0.0 <= ring.y + ring.height / 2.0 - frame.y <= frame.height
  tab.press("enter")
  expect findings(tab) == picked
}

test "the ring doesn't move a photo that all shows, and a clipped spot under it picks nothing" {
  tab = open_scene("Test chart")
  point_at_pixel(tab, 200, 200)
  tab.press_in("Pick a gray", "enter")
  for _ in 0..6 { tab.press("shift+down") }
  wait(1s)
  expect tab.bounding_box(css(".layers")) == tab.bounding_box(css(".photo"))
  point_at_pixel(tab, 210, 200)
  tab.press("enter")
  expect tab.has_text(css(".toast"), "already clipped") and tab.is_disabled("Undo")
}

test "a tap traces or picks its own spot, and not one that was pointed at before" {
  set_time_limit(120s)
  tab = open_scene("Test chart")
  tab.click("Pick a gray")
  match each(Pointer.all) {
    :mouse => point_at_pixel(tab, 200, 200)
    :finger => {
      tab.finger_down(css(".layers"), 150.0, 165.0)
      tab.finger_move(css(".layers"), 190.0, 165.0)
      tab.finger_up()
    }
  }

  wait(1s)
  tap_pixel(tab, 370, 220)
  expect tab.texts(css("#readout")) == ["102 102 102 → 102 102 102"]
  tab.click(role(:tab, "Red"))
  expect points(tab) == [(0, 0), (102, 102), (255, 255)]
}
