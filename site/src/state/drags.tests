// Calling off a drag, and what else can happen in the middle of one.
import test_tabs { role }
import ../steps {
  Pointer, color_points, diagonal, graph, hold, hold_slider, lifted, open_page, point_to,
  point_to_thumb, points, pull, set_strength, strength, thumb_x,
}

with test_tabs

test "Escape calls off a drag" {
  tab = open_page()
  hold(tab, (100, 100), (100, 180))
  expect points(tab) == [(0, 0), (100, 180), (255, 255)]
  tab.press("escape")
  point_to(tab, 100, 200)
  tab.pointer_up()
  expect points(tab) == diagonal
}

test "a second finger is ignored, and an interrupted touch changes nothing" {
  tab = open_page()
  tab.finger_down(graph(), 100.0, 55.0)
  tab.finger_down(graph(), 200.0, 200.0, finger: 2)
  tab.finger_move(graph(), 180.0, 180.0, finger: 2)
  tab.finger_up(finger: 2)
  expect points(tab) == [(0, 0), (100, 200), (255, 255)]
  tab.cancel_touch()
  expect points(tab) == diagonal
}

test "a stray touch that's interrupted doesn't call off the mouse's drag" {
  tab = open_page()
  hold(tab, (100, 100), (100, 140))
  tab.finger_down(graph(), 200.0, 200.0)
  tab.cancel_touch()
  tab.pointer_up()
  expect points(tab) == [(0, 0), (100, 140), (255, 255)]
}

type TouchEnd = lifted | interrupted | still_down

test "nothing that a stray finger does makes a difference to a drag" {
  set_time_limit(120s)
  ending = each(TouchEnd.all)
  tab = open_page()
  for touched in [(0, 0), (100, 140), (200, 50), (128, -14)] {
    tab.click("Straight")
    hold(tab, (100, 100), (100, 140))
    Pointer.finger.press(tab, touched)
    tab.finger_move(graph(), 30.0, 30.0)
    if ending == :lifted { tab.finger_up() }
    if ending == :interrupted { tab.cancel_touch() }
    expect points(tab) == [(0, 0), (100, 140), (255, 255)]

    point_to(tab, 110, 170)
    tab.pointer_up()
    if ending == :still_down { tab.finger_up() }
    expect points(tab) == [(0, 0), (110, 170), (255, 255)]
  }
}

test "Undo in the middle of a drag only calls off the drag" {
  tab = open_page()
  pull(tab, (100, 100), (100, 140))
  hold(tab, (200, 100), (200, 50))
  tab.press("ctrl+z")
  tab.pointer_up()
  expect points(tab) == lifted
}

test "Redo in the middle of a point's drag does nothing" {
  tab = open_page()
  pull(tab, (100, 100), (100, 140))
  tab.press("ctrl+z")
  hold(tab, (200, 100), (200, 50))
  tab.press("ctrl+shift+z")
  tab.press("escape")
  tab.pointer_up()
  expect points(tab) == diagonal
  tab.click("Redo")
  expect points(tab) == lifted
}

test "Escape or Undo calls off a drag, wherever it goes afterward" {
  set_time_limit(120s)
  tab = open_page()
  set_strength(tab, 60)
  hold_slider(tab, [20])
  tab.press(each("escape", "ctrl+z"))
  expect strength(tab) == 60
  point_to_thumb(tab, 40)
  tab.pointer_up()
  expect strength(tab) == 60 and tab.is_focused("Strength")
  tab.click("Undo")
  expect strength(tab) == 100 and tab.is_disabled("Undo")
}

test "Redo in the middle of the slider's drag does nothing" {
  tab = open_page()
  tab.click("Invert")
  tab.click("Undo")
  hold_slider(tab, [20])
  tab.press("ctrl+shift+z")
  expect strength(tab) == 20 and points(tab) == diagonal
}

test "a finger's drag that's interrupted, or outlasts its scene, changes nothing" {
  set_time_limit(120s)
  tab = open_page()
  tab.finger_down("Strength", thumb_x(tab, 100), 12.0)
  tab.finger_move("Strength", thumb_x(tab, 20), 12.0)
  expect strength(tab) == 20
  if each(true, false) {
    tab.cancel_touch()
  } else {
    tab.click("Pool hall")
    tab.finger_move("Strength", thumb_x(tab, 40), 12.0)
    tab.finger_up()
  }

  expect strength(tab) == 100 and tab.stored(:local, "curves") is none
}

test "a point and the slider can be dragged at once, and neither is lost" {
  set_time_limit(120s)
  tab = open_page()
  hold(tab, (100, 100), (100, 140))
  tab.finger_down("Strength", thumb_x(tab, 100), 12.0)
  tab.finger_move("Strength", thumb_x(tab, 20), 12.0)
  is_point_first = each(true, false)
  if is_point_first { tab.pointer_up() }
  tab.finger_move("Strength", thumb_x(tab, 40), 12.0)
  tab.finger_up()
  if not is_point_first { tab.pointer_up() }
  tab.reload()
  expect strength(tab) == 40 and points(tab) == [(0, 0), (100, 140), (255, 255)]
}

test "choosing another curve calls off a point's drag, but the slider's outlasts that and a preset" {
  set_time_limit(120s)
  tab = open_page()
  Pointer.finger.press(tab, (100, 200))
  expect points(tab) == [(0, 0), (100, 200), (255, 255)]
  tab.click(role(:tab, "Red"))
  tab.finger_up()
  expect color_points(tab) == List.filled(3, diagonal)
  tab.click(role(:tab, "Master"))
  expect points(tab) == diagonal and tab.is_disabled("Undo")

  tab.finger_down("Strength", thumb_x(tab, 100), 12.0)
  tab.finger_move("Strength", thumb_x(tab, 40), 12.0)
  tab.click(role(:tab, "Green"))
  tab.click("Invert")
  tab.finger_up()
  expect points(tab) == [(0, 255), (255, 0)] and strength(tab) == 40
  tab.click("Undo")
  expect points(tab) == [(0, 255), (255, 0)] and strength(tab) == 100
  tab.click("Undo")
  expect points(tab) == diagonal and tab.is_disabled("Undo")
}
