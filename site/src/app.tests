import test_tabs { css, wait }
import ./scenes/scene { Scene }
import ./steps {
  costs, diagonal, graph, open_page, open_scene, pick_six, points, pull, restored, set_strength,
  tone_counts,
}

with test_tabs

test "README.md's example runs as shown, from choosing a scene to saving its tables" {
  set_time_limit(120s)
  tab = open_scene("Misty lake")
  tab.type("Input", "95")
  tab.press("enter")
  pull(tab, (255, 255), (255, 255))
  tab.type("Input", "190")
  tab.press("enter")
  expect restored(tab) == "65% restored" and costs(tab) == ["69,586", "7,492", "64,775", "0"]
  expect tone_counts(tab, "red") == ["96 of 115 tones left", "19 crushed", "160 skipped"]

  set_strength(tab, 80)
  expect restored(tab) == "87% restored" and costs(tab) == ["0", "0", "38,182", "66,323"]
  tab.click("Lookup tables")
  tab.click("Save CSV")
  [file] = tab.downloads() else panic("one was saved")
  expect file.name == "lake-curves.csv" and file.text().lines().has("100,30,30,30")
}

test "the page fits a phone, a tablet and a laptop" {
  tab = open_page()
  for (width, height) in [(360, 740), (800, 1000), (1366, 650)] {
    tab.resize(width, height)
    expect not tab.overflows_horizontally(css("html"))
    expect not tab.overflows_horizontally(css("figcaption"))
  }
}

test "at 1280 by 720, the whole photo and all four costs show without scrolling" {
  set_time_limit(120s)
  tab = open_page()
  scroll_bar = each(0, 17)
  tab.resize(1280 - scroll_bar, 720)
  for subject in Scene.all {
    // A click would scroll to the last scene's button.
    tab.fire_event(subject.title, "click")
    wait(50ms)
    pull(tab, (140, 140), (140, 3))
    boxes = tab.bounding_boxes(css(".layers, .costs label"))
    expect boxes.size == 5 and boxes[0].width >= 640.0
    expect boxes.all(box => box.y >= 0.0 and box.y + box.height <= 720.0)
    expect not tab.overflows_horizontally(css("html"))
  }
}

test "at 1280 by 720 six readings show too, and neither they nor a picker move the photo" {
  set_time_limit(120s)
  tab = open_scene("Test chart")
  tab.resize(1280 - each(0, 17), 720)
  fixed = css(".layers, .costs label")
  at_first = tab.bounding_boxes(fixed)
  pick_six(tab)
  expect tab.bounding_boxes(fixed) == at_first
  boxes = tab.bounding_boxes(css(".layers, .readings li, .costs label"))
  expect boxes.size == 11 and boxes.all(box => box.y >= 0.0 and box.y + box.height <= 720.0)

  // This has the longest instructions.
  tab.click("Pool hall")
  unpicked = tab.bounding_boxes(fixed)
  tab.click("Pick a black")
  expect tab.bounding_boxes(fixed) == unpicked
}

test "at 1280 by 720 the slider shows, with the graph, its controls and all three histograms" {
  tab = open_page()
  tab.resize(1280 - each(0, 17), 720)
  boxes = tab.bounding_boxes(css(".graph, .point-controls, .presets, .strength, figure"))
  expect boxes.size == 7 and boxes[0].width >= 335.0
  expect boxes.all(box => box.y >= 0.0 and box.y + box.height <= 720.0)
  for at in 1..boxes.size { expect not boxes[at].overlaps(boxes[at - 1]) }
}

test "on a phone the slider is under the graph, and in sight together with the photo" {
  tab = open_page()
  for (width, height) in [(320, 568), (390, 800)] {
    tab.resize(width, height)
    tab.click("Strength")
    [photo, drawn, slider] = [css(".photo"), graph(), "Strength"].map(it => tab.bounding_box(it))
      else panic("there are three")
    expect 0.0 < slider.y - (drawn.y + drawn.height) < 120.0 and slider.width > 150.0
    expect photo.y >= 0.0 and photo.y + photo.height <= slider.y
    expect slider.y + slider.height <= F64(height)
  }
}

test "in a window of any width, six readings hold their text, and are clear of the photo" {
  set_time_limit(120s)
  tab = open_scene("Test chart")
  pick_six(tab)
  tab.click("Pick a black")
  for width in [320, 360, 390, 600, 740, 800, 1000, 1100, 1200, 1280, 1920] {
    tab.resize(width, 800)
    expect not tab.overflows_horizontally(css("html"))
    expect not tab.overflows_horizontally(css(".readings li:last-child"))
    expect not tab.overflows_horizontally(css(".readings li:last-child .levels + .levels .ink-red"))
    pickers = tab.bounding_boxes(css(".picker"))
    expect pickers.all(box => box.y == pickers[0].y)
    photo = tab.bounding_box(css(".photo"))
    expect tab.bounding_boxes(css(".readings li, .picker"))
      .all(box => box.x >= photo.x + photo.width or box.y >= photo.y + photo.height)
  }
}

test "in a window of any width, the costs are all as wide as each other, and hold their text" {
  set_time_limit(120s)
  tab = open_page()
  pull(tab, (140, 140), (140, 3))
  for width in [320, 360, 390, 600, 740, 800, 1000, 1100, 1280, 1920] {
    tab.resize(width, 800)
    boxes = tab.bounding_boxes(css(".costs label"))
    expect boxes.all(box => box.width.is_near(boxes[0].width, 0.1))
    for kind in ["shadows", "highlights", "banding", "crushed_detail"] {
      expect not tab.overflows_horizontally(css("#cost-{kind}"))
    }
  }
}

test "the whole graph shows on a phone that's held sideways" {
  tab = open_page()
  tab.resize(740, 360)
  expect tab.bounding_box(graph()).height <= 360.0
}

test "in a window of any shape, the graph is square and fits the room that the photo leaves" {
  tab = open_page()
  for width in [360, 568, 740, 844, 1366] {
    for height in [320, 390, 667, 900, 1100] {
      tab.resize(width, height)
      is_photo_pinned = width < 760 and width <= height
      covered = if is_photo_pinned { tab.bounding_box(css(".photo")).height } else { 0.0 }
      drawn = tab.bounding_box(graph())
      expect drawn.height + covered < F64(height)
      expect drawn.width.is_near(drawn.height, 0.1) and drawn.width > F64(min(width, height)) / 3.0
    }
  }
}

test "a number that's left half typed goes to the point that it was typed for" {
  tab = open_page()
  tab.type("Output", "40")
  tab.click("Test chart")
  expect points(tab) == diagonal and tab.value("Output") == "0"
  tab.click("Misty lake")
  expect points(tab) == [(0, 40), (255, 255)]
}

test "random use never breaks the page" {
  set_time_limit(180s)
  open_page().run_random_steps(80)
}
