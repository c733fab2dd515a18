import random
import test_tabs { BrowserTab, css, role }
import ../steps {
  Pointer, costs, diagonal, fields, graph, hold, number, open_page, open_scene, pixel, points, pull,
  restored, said, stretch, tone_counts,
}

with test_tabs

test "the curve and the photo follow a point while it's pulled" {
  tab = open_page()
  (boulder, _, _) = pixel(tab, "adjusted", 170, 530)
  pull(tab, (0, 0), (90, 0))
  hold(tab, (255, 255), (175, 255))
  expect points(tab) == [(90, 0), (175, 255)]
  expect tab.attribute(css(".curve"), "points")?.contains(" 89,255 90,255 91,252 92,249 ") == true
  tripled = 3 * (boulder - 90)
  expect pixel(tab, "adjusted", 170, 530) == (tripled, tripled, tripled)
}

test "a color's curve changes only that color" {
  tab = open_page()
  (red, green, blue) = pixel(tab, "adjusted", 500, 450)
  tab.click(role(:tab, "Green"))
  pull(tab, (green, green), (green, 200))
  expect pixel(tab, "adjusted", 500, 450) == (red, 200, blue)
  tab.click(role(:tab, "Master"))
  expect points(tab) == diagonal
  expect tab.count(css(".other-curve")) == 1 and tab.count(css(".other-curve.ink-green")) == 1
  expect tab.attribute(css(".other-curve"), "points")?.contains(" {green},55 ") == true
}

test "the keys move and remove points, but never the last two" {
  tab = open_page()
  tab.click("Add a point")
  for key in ["shift+up", "down", "right", "shift+left"] { tab.press(key) }
  expect points(tab) == [(0, 0), (118, 136), (255, 255)]
  tab.press("delete")
  tab.press("delete")
  tab.press("left")
  expect points(tab) == diagonal and tab.is_disabled("Remove the point")
}

test "a point's numbers can be typed, and one that isn't a level is turned down" {
  tab = open_page()
  pull(tab, (100, 100), (100, 120))
  for (field, text) in [("Input", "255"), ("Output", "30"), ("Output", "300"), ("Input", "")] {
    tab.type(field, text)
    tab.press("tab")
  }

  expect points(tab) == [(0, 0), (254, 30), (255, 255)]
  expect (tab.value("Input"), tab.value("Output")) == ("254", "30")
}

test "a full curve says why it takes no more points" {
  tab = open_page()
  for _ in 0..15 { tab.click("Add a point") }
  expect tab.count(css(".handle")) == 16
  expect tab.is_visible("A curve holds 16 points. Remove one to make room.")
}

test "a half-typed number never lands on the next point that's touched" {
  tab = open_page()
  tab.type("Output", "40")
  tab.finger_down(graph(), 100.0, 55.0)
  tab.finger_up()
  expect points(tab) == [(0, 40), (100, 200), (255, 255)]
  expect tab.value("Output") == "200"
}

test "a half-typed number doesn't land on a touched point that has the same output" {
  tab = open_page()
  pull(tab, (100, 100), (100, 0))
  tab.focus("Point 1")
  tab.type("Output", "40")
  tab.tap("Point 2")
  expect points(tab) == [(0, 40), (100, 0), (255, 255)]
}

test "an arrow key nudges the point under a finger, though another has the focus" {
  tab = open_page()
  tab.focus("Point 1")
  tab.finger_down(graph(), 100.0, 55.0)
  tab.press("up")
  tab.finger_up()
  expect points(tab) == [(0, 0), (100, 201), (255, 255)]
}

test "pressing on a point keeps it where it is, and hands it the keys" {
  tab = open_page()
  pull(tab, (100, 100), (100, 120))
  pull(tab, (254, 254), (254, 254))
  tab.press("left")
  expect points(tab) == [(0, 0), (100, 120), (254, 255)]
  tab.press("delete")
  tab.press("up")
  expect points(tab) == [(0, 0), (100, 121)]
}

test "a press on the ramp under the graph adds no point" {
  tab = open_page()
  pull(tab, (128, -14), (128, -14))
  expect points(tab) == diagonal and tab.count(css(".toast")) == 0
}

test "a right click adds no point" {
  tab = open_page()
  tab.right_click(graph())
  expect points(tab) == diagonal
}

test "a press on a full curve's graph says why it adds no point" {
  tab = open_page()
  for _ in 0..14 { tab.click("Add a point") }
  full = points(tab)
  expect full.size == 16 and tab.count(css(".toast")) == 0
  pull(tab, (40, 220), (40, 230))
  expect points(tab) == full
  expect tab.is_visible("A curve holds 16 points. Remove one to make room.")
}

test "a number goes to the point it was typed for, whatever is pressed next and with what" {
  set_time_limit(120s)
  pointer = each(Pointer.all)
  (field, typed) = each(("Input", (40, 0)), ("Output", (0, 40)))
  tab = open_page()
  for pressed in [typed, (100, 0), (180, 90), (255, 255), (128, -14)] {
    tab.click("Straight")
    pull(tab, (100, 100), (100, 0))
    tab.focus("Point 1")
    tab.type(field, "40")
    pointer.press(tab, pressed)
    pointer.release(tab)

    var expected: List<(Int, Int)> = [typed, (100, 0), (255, 255)]
    if pressed == (180, 90) { expected.insert(2, pressed) }
    expect points(tab) == expected
  }
}

test "an arrow key moves only the point that's held, by one level, wherever the focus is" {
  set_time_limit(120s)
  pointer = each(Pointer.all)
  tab = open_page()
  matte: List<(Int, Int)> = [(0, 40), (64, 62), (186, 198), (255, 232)]
  for held in 0..matte.size {
    for focused in 0..matte.size {
      tab.click("Matte")
      pointer.press(tab, matte[held])
      tab.press_in("Point {focused + 1}", "up")
      pointer.release(tab)

      var expected = copy matte
      expected[held].1 += 1
      expect points(tab) == expected
    }
  }
}

test "Add a point keeps Misty lake's fix, and selects the new point" {
  set_time_limit(120s)
  tab = open_page()
  tab.click("Show me a fix")
  tab.click("Add a point")
  expect points(tab) == [(83, 0), (142, 128), (201, 255)]
  expect fields(tab) == ("142", "128") and tab.is_focused("Point 2")
  expect restored(tab) == "97% restored" and costs(tab) == ["0", "0", "18,447", "0"]
  tab.click("Add a point")
  expect points(tab) == [(83, 0), (112, 63), (142, 128), (201, 255)]
  for _ in 0..2 { tab.click("Undo") }
  expect points(tab) == [(83, 0), (201, 255)]
}

test "Add a point keeps the fixes of Lighthouse and Old postcard" {
  set_time_limit(120s)
  (title, name, added, meter, banded) = each(
    ("Lighthouse", "Master", ("76", "200"), "98% restored", "35,499"),
    ("Old postcard", "Blue", ("137", "128"), "97% restored", "3,662"),
  )
  tab = open_scene(title)
  tab.click("Show me a fix")
  tab.click(role(:tab, name))
  tab.click("Add a point")
  expect fields(tab) == added
  expect restored(tab) == meter and costs(tab) == ["0", "0", banded, "0"]
}

test "Add a point says why when no input between the ends is free, and makes no step" {
  set_time_limit(120s)
  tab = open_scene("Test chart")
  for _ in 0..2 { tab.click("Add a point") }
  expect points(tab) == [(0, 0), (127, 127), (191, 191), (255, 255)]
  tab.click("Straight")
  stretch(tab, 100, 102)
  for _ in 0..2 {
    tab.click("Add a point")
    expect points(tab) == [(100, 0), (101, 128), (102, 255)]
  }

  expect said(tab)
    == "Every input between this curve's ends has a point. Move an end outward to make room."
  tab.click("Undo")
  expect points(tab) == [(100, 0), (102, 255)]
}

const s_curve: List<(Int, Int)> = [(0, 0), (72, 42), (183, 213), (255, 255)]

// Misty lake's S-curve, with (183, 213) selected.
fn open_s_curve() -> BrowserTab {
  tab = open_page()
  tab.click("S-curve")
  pull(tab, (183, 213), (183, 213))
  tab
}

test "Remove the point, or Backspace however long it's held, removes one and selects the one before" {
  set_time_limit(120s)
  tab = open_s_curve()
  if each(true, false) {
    tab.click("Remove the point")
  } else {
    tab.key_down("backspace")
    for _ in 0..4 { tab.key_repeat("backspace") }
    tab.key_up("backspace")
  }

  expect points(tab) == [(0, 0), (72, 42), (255, 255)] and fields(tab) == ("72", "42")
}

test "a double click on Remove the point removes two, as two steps" {
  tab = open_s_curve()
  tab.double_click("Remove the point")
  expect points(tab) == diagonal
  tab.click("Undo")
  expect points(tab) == [(0, 0), (72, 42), (255, 255)]
}

test "with the cursor in a field, the keys undo and redo a number that was entered" {
  set_time_limit(120s)
  (field, typed, moved) = each(("Output", "150", (183, 150)), ("Input", "170", (170, 213)))
  tab = open_s_curve()
  tab.type(field, typed)
  tab.press("enter")
  tab.press("ctrl+z")
  expect points(tab) == s_curve and fields(tab) == ("183", "213") and tab.is_enabled("Redo")
  tab.press("ctrl+shift+z")
  expect points(tab)[2] == moved and tab.value(field) == typed
  for _ in 0..2 { tab.press("ctrl+z") }
  expect points(tab) == diagonal and fields(tab) == ("255", "255") and tab.is_focused(field)
}

test "Ctrl+Z only puts the point's number back, over typing that's unentered or was turned down" {
  set_time_limit(120s)
  tab = open_s_curve()
  is_entered = each(false, true)
  tab.type("Output", if is_entered { "300" } else { "99" })
  if is_entered { tab.press("enter") }
  expect tab.has_text(css("body"), "This isn't valid.") == is_entered
  tab.press("ctrl+z")
  expect not tab.has_text(css("body"), "This isn't valid.") and tab.count(css(":invalid")) == 0
  expect tab.value("Output") == "213" and points(tab) == s_curve and tab.is_disabled("Redo")
  tab.press("tab")
  expect tab.value("Output") == "213" and points(tab) == s_curve and tab.is_disabled("Redo")
  tab.click("Output")
  tab.press("ctrl+z")
  expect points(tab) == diagonal and fields(tab) == ("255", "255")
}

test "after Ctrl+Z has put a number back, typing goes on from its end, and is entered as usual" {
  set_time_limit(120s)
  tab = open_s_curve()
  tab.type("Output", "99")
  for key in ["ctrl+z", "backspace", "5"] { tab.press(key) }
  expect tab.value("Output") == "215"

  // A browser reports no change for the text that was there when the last edit began.
  for _ in 0..2 { tab.press("ctrl+z") }
  for key in ["ctrl+a", "2", "1", "3", "enter"] { tab.press(key) }
  expect points(tab) == [(0, 0), (255, 213)]
}

test "Ctrl+Z undoes a number that was entered with leading zeros, or stopped short of a neighbor" {
  set_time_limit(120s)
  (field, typed, moved) = each(("Output", "007", (183, 7)), ("Input", "10", (73, 213)))
  tab = open_s_curve()
  tab.type(field, typed)
  tab.press("enter")
  expect points(tab)[2] == moved
  tab.press("ctrl+z")
  expect points(tab) == s_curve and fields(tab) == ("183", "213")
}

test "Ctrl+Z in the lookup tables doesn't reach the typing in a field behind them" {
  set_time_limit(120s)
  tab = open_s_curve()
  tab.type("Output", "150")
  tab.click("Lookup tables")
  tab.press("ctrl+z")
  tab.click("Close")
  expect points(tab)[2] == (183, 150) and fields(tab) == ("183", "150")
}

type Act = type_number | type_same | type_nonsense | enter | change_field | undo | redo

// What's in the field that has the cursor.
type Typing = nothing | number(Int) | nonsense

test "whatever is typed, entered, undone and redone, the fields and the point agree with a model" {
  set_time_limit(180s)
  var dice = random.new(each(0..3))
  tab = open_page()
  var versions: List<List<Int>> = [[0, 0]], at = 0, field = 0, typing = Typing.nothing
  labels = ["Input", "Output"]
  tab.focus(labels[field])
  for _ in 0..70 {
    act = Act.all[dice.below(Act.all.size)]
    match act {
      :type_number | :type_same => {
        typed = if act == :type_same { versions[at][field] } else { dice.below(255) }
        tab.type(labels[field], "{typed}")
        typing = :number(typed)
      }
      :type_nonsense => {
        tab.type(labels[field], ["300", "x", "-"][dice.below(3)])
        typing = :nonsense
      }
      :enter | :change_field => {
        if typing is :number(typed) and typed != versions[at][field] {
          versions = versions[..at + 1] + [versions[at]]
          at += 1
          versions[at][field] = typed
        }

        if act == :change_field or typing != :nonsense { typing = :nothing }
        if act == :change_field { field = 1 - field }
        if act == :enter { tab.press("enter") } else { tab.focus(labels[field]) }
      }
      :undo => {
        tab.press("ctrl+z")
        if typing == :nothing { at = max(at - 1, 0) }
        typing = :nothing
      }
      :redo => {
        before = fields(tab)
        tab.press("ctrl+shift+z")
        if typing == :nothing { at = min(at + 1, versions.size - 1) }
        if typing != :nothing { expect fields(tab) == before }
      }
    }

    (input, output) = (versions[at][0], versions[at][1])
    expect points(tab)[0] == (input, output) and tab.is_focused(labels[field])
    expect tab.is_enabled("Redo") == (at + 1 < versions.size)
    if typing == :nothing { expect fields(tab) == ("{input}", "{output}") }
  }
}

test "a preset shows as pressed, and fills its own tab's dot, which outlasts a change of scene" {
  set_time_limit(120s)
  tab = open_scene("Snowy cabin")
  tab.click(role(:tab, "Blue"))
  tab.click("Darken")
  expect points(tab) == [(0, 0), (152, 104), (255, 255)]
  expect tab.texts(css(".presets [aria-pressed=true]")) == ["Darken"]
  dotted = css("[role=tab]:has(.bent)")
  expect tab.texts(dotted) == ["Blue"]
  expect restored(tab) == "21% restored" and costs(tab) == ["0"; 4]
  expect tone_counts(tab, "blue") == ["162 of 176 tones left", "14 crushed", "48 skipped"]

  tab.click("Test chart")
  expect tab.count(dotted) == 0
  tab.click("Snowy cabin")
  expect tab.texts(css("[role=tab][aria-selected=true]")) == ["Master"]
  expect tab.texts(dotted) == ["Blue"]
}
