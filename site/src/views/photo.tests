import test_tabs { BoundingBox, BrowserTab, css, open_blank_tab, role, wait }
import ../scenes/scene { Scene }
import ../steps {
  Pointer, click_pixel, diagonal, marker_miss, open_page, open_scene, pick_at, pixel,
  point_at_pixel, points, pull, said, tap_pixel,
}

with test_tabs

fn is_gray(found: (Int, Int, Int)) -> Bool { found.0 == found.1 == found.2 }

test "clicking the cue ball puts a point on each color curve, and makes it gray" {
  tab = open_scene("Pool hall")
  (red, green, blue) = pixel(tab, "adjusted", 200, 400)
  expect red > blue + 40
  tab.click("Lighten")
  tab.click("Pick a gray")
  click_pixel(tab, 200, 400)
  expect is_gray(pixel(tab, "adjusted", 200, 400))
  expect tab.has_text(css(".toast"), "was {red}, {green}, {blue}.")

  target = (299 * red + 587 * green + 114 * blue + 500) / 1000
  for (name, level) in [("Red", red), ("Green", green), ("Blue", blue)] {
    tab.click(role(:tab, name))
    expect points(tab) == [(0, 0), (level, target), (255, 255)]
  }

  tab.click("Undo")
  expect points(tab) == diagonal
}

test "a pick keeps the master and the ends that were set, and goes by the original's color" {
  tab = open_scene("Test chart")
  tab.click("Lighten")
  tab.click(role(:tab, "Red"))
  pull(tab, (255, 255), (170, 255))
  tab.click("Pick a gray")
  click_pixel(tab, 370, 220)

  // That step is 102, and its red has become 153, which adds 0.299 of 51 to its brightness.
  expect points(tab) == [(0, 0), (102, 117), (170, 255)]
  tab.click(role(:tab, "Master"))
  expect points(tab) == [(0, 0), (104, 152), (255, 255)]
}

test "a second gray joins the first, and one that's out of order is refused" {
  set_time_limit(120s)
  tab = open_scene("Test chart")
  tab.click(role(:tab, "Red"))
  pull(tab, (255, 255), (170, 255))
  pick_at(tab, "gray", 200, 200)
  pick_at(tab, "gray", 370, 200)
  both: List<(Int, Int)> = [(0, 0), (51, 59), (102, 117), (170, 255)]
  expect points(tab) == both

  tab.reload()
  tab.click(role(:tab, "Red"))
  pick_at(tab, "gray", 360, 220)
  expect said(tab)
    == "That spot (102, 102, 102) clashes with Gray 2 (102, 102, 102). It must be "
      + "darker in all three channels, or brighter in all three."
  expect tab.attribute("Pick a gray", "aria-pressed") == "true"
  expect points(tab) == both and tab.is_disabled("Undo")
}

test "a clipped spot is refused, and Escape puts the picker away" {
  tab = open_scene("Test chart")
  tab.click("Pick a gray")
  click_pixel(tab, 870, 200)
  expect tab.has_text(css(".toast"), "already clipped")
  expect tab.attribute("Pick a gray", "aria-pressed") == "true"
  tab.press("escape")
  click_pixel(tab, 300, 420)
  expect tab.is_disabled("Undo")
}

test "the suggested gray can be picked from the keyboard" {
  tab = open_scene("Snowy cabin")
  expect not is_gray(pixel(tab, "adjusted", 504, 510))
  tab.press_in("Pick a gray", "enter")
  expect tab.is_focused("Pick the snow")
  tab.press("enter")
  expect is_gray(pixel(tab, "adjusted", 504, 510))
}

test "a gray of one's own choosing can be traced and picked from the keyboard" {
  tab = open_scene("Test chart")
  tab.press_in("Pick a gray", "enter")
  for _ in 0..8 { tab.press("shift+left") }
  expect tab.texts(css("#readout")) == ["102 102 102 → 102 102 102"]
  tab.press("enter")
  tab.click(role(:tab, "Red"))
  expect points(tab) == [(0, 0), (102, 102), (255, 255)]
}

test "a click inside the ring makes that spot gray, and not the ring's middle" {
  tab = open_scene("Pool hall")
  tab.click("Pick a gray")
  click_pixel(tab, 279, 423)
  expect pixel(tab, "adjusted", 279, 423) == (97, 97, 97)
}

test "a spot that's picked while the scene is still being painted comes out gray" {
  tab = open_page()
  tab.click("Pick a gray")
  tab.click("Snowy cabin")
  click_pixel(tab, 600, 500)
  expect tab.attribute(css("#adjusted"), "width") == "180"
  wait(50ms)
  expect is_gray(pixel(tab, "adjusted", 600, 500))
}

test "a pick takes the very pixel that's pressed, wherever it is and however soon" {
  set_time_limit(120s)
  subject = each(Scene.pool, Scene.cabin)
  pointer = each(Pointer.all)
  ring = lesson.suggestion(subject, :gray).place
  tab = open_page()
  tab.click(subject.title)

  // The first is pressed while the preview is showing, and the middle two are inside the ring.
  for (across, down) in [(60, -15), (-8, 8), (9, -7), (0, 18)] {
    x = (ring.across * 900.0).to_int_clamped(0, 899) + across
    y = (ring.down * 600.0).to_int_clamped(0, 599) + down
    tab.click("Pick a gray")
    pointer.click_pixel(tab, x, y)
    wait(1s)
    picked = pixel(tab, "adjusted", x, y)
    tab.click("Undo")

    (red, green, blue) = pixel(tab, "adjusted", x, y)
    gray = (299 * red + 587 * green + 114 * blue + 500) / 1000
    expect picked == (gray, gray, gray)
  }
}

test "when zoomed in, a pan doesn't pick, and a click picks what's under it" {
  tab = open_scene("Test chart")
  tab.click("Pick a gray")
  tab.click("Zoom in")
  wait(1s)
  point_at_pixel(tab, 350, 300)
  tab.pointer_down()
  point_at_pixel(tab, 400, 330)
  tab.pointer_up()
  wait(1s)
  expect tab.is_disabled("Undo")

  click_pixel(tab, 370, 220)
  tab.click(role(:tab, "Red"))
  expect points(tab) == [(0, 0), (102, 102), (255, 255)]
}

test "each sample's marker has its name, and keeps its pixel and its size when zoomed" {
  set_time_limit(120s)
  tab = open_scene("Test chart")
  pick_at(tab, "gray", 532, 200)
  pick_at(tab, "gray", 370, 230)
  pick_at(tab, "black", 40, 170)
  expect tab.texts(css(".marker")) == ["Black", "Gray 1", "Gray 2"]
  for _ in 0..4 {
    expect marker_miss(tab, 0, 40, 170) < 0.5 and marker_miss(tab, 1, 370, 230) < 0.5
    expect tab.bounding_boxes(css(".marker"))[2].width.is_near(10.0, 0.1)
    tab.press_in("Zoom in", "enter")
    wait(1s)
  }

  expect tab.bounding_box(css(".layers")).width > 7.9 * tab.bounding_box(css(".photo")).width
  tab.click("Remove Gray 1")
  expect tab.texts(css(".marker")) == ["Black", "Gray 1"] and marker_miss(tab, 1, 532, 200) < 0.5
}

test "a pick goes through a marker and its label, to the pixel that's under them" {
  set_time_limit(120s)
  pointer = each(Pointer.all)
  tab = open_scene("Test chart")
  pick_at(tab, "gray", 370, 60)
  for (x, y) in [(374, 60), (400, 76)] {
    tab.click("Pick a gray")
    pointer.click_pixel(tab, x, y)
    wait(1s)
    expect marker_miss(tab, tab.count(css(".marker")) - 1, x, y) < 0.5
  }
}

test "a marker's label stays on the photo, even in a corner of a phone's" {
  set_time_limit(120s)
  tab = open_scene("Misty lake")
  pick_at(tab, "black", 897, 597)
  pick_at(tab, "white", 715, 2)
  tab.resize(320, 700)
  photo = tab.bounding_box(css(".photo"))
  labels = tab.bounding_boxes(css(".marker span"))
  expect labels.size == 2 and tab.bounding_box(css(".layers")) == photo
  for label in labels {
    expect photo.x <= label.x and label.x + label.width <= photo.x + photo.width
    expect photo.y <= label.y and label.y + label.height <= photo.y + photo.height
  }
}

fn probe(tab: BrowserTab, channel: Str) -> List<Text?> {
  ["cx", "cy"].map(name => tab.attribute(css(".probe.ink-{channel} circle"), name))
}

test "pointing at the photo gives its levels before and after, and their place on the curve" {
  tab = open_scene("Test chart")
  pull(tab, (255, 255), (255, 85))
  tab.click(role(:tab, "Blue"))
  tab.click("Invert")
  point_at_pixel(tab, 200, 200)
  expect tab.texts(css("#readout")) == ["51 51 51 → 17 17 68"]
  expect tab.count(css(".probe")) == 1 and probe(tab, "blue") == ["51", "51"]

  tab.click(role(:tab, "Master"))
  expect tab.count(css(".probe")) == 0
  point_at_pixel(tab, 200, 200)
  expect probe(tab, "red") == ["51", "238"] and probe(tab, "blue") == ["204", "187"]
}

// What the page says of the pixel that's pointed at, and of the last pick.
fn findings(tab: BrowserTab) -> (List<Text>, List<Text?>, Text?) {
  (tab.texts(css("#readout")), probe(tab, "red"), tab.texts(css(".toast")).last())
}

test "the keys reach, trace and pick the same pixel as the mouse, and keep it in sight" {
  set_time_limit(120s)

  // The ring starts at 504, 510. The last two paths run into an edge.
  (path, x, y) = each(
    ([("left", 3), ("shift+right", 2), ("up", 4), ("down", 1)], 521, 507),
    ([("shift+down", 10), ("down", 1), ("up", 2), ("shift+left", 3)], 474, 597),
    ([("shift+up", 52), ("up", 1), ("right", 1), ("down", 1)], 505, 1),
  )
  tab = open_scene("Snowy cabin")
  tab.click("Pick a gray")
  point_at_pixel(tab, x, y)
  aimed = findings(tab)
  click_pixel(tab, x, y)
  picked = findings(tab)
  tab.press("ctrl+z")

  tab.reload()
  for _ in 0..2 { tab.press_in("Zoom in", "enter") }
  tab.press_in("Pick a gray", "enter")
  for (key, times) in path {
    for _ in 0..times { tab.press(key) }
  }

  wait(1s)
  expect tab.count(css(".probe")) == 3
  expect findings(tab) == aimed
  (ring, frame) = (tab.bounding_box(css(".suggestion")), tab.bounding_box(css(".photo")))
  expect 0.0 <= ring.x + ring.width / 2.0 - frame.x <= frame.width
  expect 0.0 <= ring.y + ring.height / 2.0 - frame.y <= frame.height
  tab.press("enter")
  expect findings(tab) == picked
}

test "the ring doesn't move a photo that all shows, and a clipped spot under it picks nothing" {
  tab = open_scene("Test chart")
  point_at_pixel(tab, 200, 200)
  tab.press_in("Pick a gray", "enter")
  for _ in 0..6 { tab.press("shift+down") }
  wait(1s)
  expect tab.bounding_box(css(".layers")) == tab.bounding_box(css(".photo"))
  point_at_pixel(tab, 210, 200)
  tab.press("enter")
  expect tab.has_text(css(".toast"), "already clipped") and tab.is_disabled("Undo")
}

test "a tap traces or picks its own spot, and not one that was pointed at before" {
  set_time_limit(120s)
  tab = open_scene("Test chart")
  tab.click("Pick a gray")
  match each(Pointer.all) {
    :mouse => point_at_pixel(tab, 200, 200)
    :finger => {
      tab.finger_down(css(".layers"), 150.0, 165.0)
      tab.finger_move(css(".layers"), 190.0, 165.0)
      tab.finger_up()
    }
  }

  wait(1s)
  tap_pixel(tab, 370, 220)
  expect tab.texts(css("#readout")) == ["102 102 102 → 102 102 102"]
  tab.click(role(:tab, "Red"))
  expect points(tab) == [(0, 0), (102, 102), (255, 255)]
}

test "the original can be shown beside the result or alone, until the next edit" {
  tab = open_scene("Test chart")
  tab.click("Invert")
  tab.click("Split")
  tab.type("Where the split is", "25")
  share = tab.bounding_box(css("div.before")).width / tab.bounding_box(css("#adjusted")).width
  expect share.is_near(0.25, 0.001)
  expect tab.bounding_box(css("#original")) == tab.bounding_box(css("#adjusted"))
  expect pixel(tab, "original", 200, 200) == (51, 51, 51)
  expect pixel(tab, "adjusted", 200, 200) == (204, 204, 204)

  tab.click("Before")
  expect tab.bounding_box(css("div.before")) == tab.bounding_box(css("#adjusted"))
  tab.click("Lighten")
  expect tab.count(css("#original")) == 0
}

fn words(tab: BrowserTab) -> List<Str> {
  ["Before", "After"].filter(text => tab.has_text(css(".frame"), text))
}

fn split_line(tab: BrowserTab) -> F64 {
  if tab.count(css("div.before")) == 0 { return tab.bounding_box(css(".layers")).x }
  original = tab.bounding_box(css("div.before"))
  original.x + original.width
}

// A narrow window is a phone's, with a touch screen.
fn open_split(width: Int, height: Int) -> BrowserTab {
  tab = open_blank_tab()
  if width < 760 { tab.add_touch_screen() }
  tab.resize(width, height)
  tab.visit("/")
  wait(50ms)
  tab.click("Show me a fix")
  tab.click("Split")
  tab
}

test "Split names only the parts that show" {
  set_time_limit(120s)
  (width, height) = each((1280, 720), (390, 800))
  tab = open_split(width, height)
  expect words(tab) == ["Before", "After"]
  tab.type("Where the split is", "0")
  expect words(tab) == ["After"] and tab.count(css("#original")) == 0
  tab.type("Where the split is", "100")
  expect words(tab) == ["Before"]
  expect tab.bounding_box(css("div.before")) == tab.bounding_box(css(".photo"))

  // This is the tall pine.
  tab.type("Where the split is", "50")
  point_at_pixel(tab, 790, 250)
  tab.double_click(css(".layers"))
  tab.click("Zoom in")
  wait(1s)
  expect split_line(tab) < tab.bounding_box(css(".photo")).x and not words(tab).has("Before")
  for _ in 0..2 { tab.press_in("Zoom out", "enter") }
  wait(1s)
  expect words(tab) == ["Before", "After"]
}

fn word_box(tab: BrowserTab, word: Str) -> BoundingBox {
  tab.bounding_box(css(".frame span", text: word))
}

test "wherever the line is, each word is whole, over its own part, and clear of the slider" {
  set_time_limit(180s)
  (width, height) = each((1280, 720), (390, 800), (320, 568))
  tab = open_split(width, height)
  for is_zoomed in [false, true] {
    if is_zoomed { tab.press_in("Zoom in", "enter") }
    wait(1s)
    for percent in [0, 1, 5, 10, 15, 20, 30, 50, 70, 80, 85, 90, 95, 99, 100] {
      tab.type("Where the split is", "{percent}")
      (photo, line, shown) = (tab.bounding_box(css(".photo")), split_line(tab), words(tab))
      for (word, left, right) in [
        ("Before", photo.x, line),
        ("After", line, photo.x + photo.width),
      ] {
        if not shown.has(word) {
          expect is_zoomed or right - left < 70.0
          continue
        }

        box = word_box(tab, word)
        expect left <= box.x and box.x + box.width <= right
        expect photo.y <= box.y and box.y + box.height <= photo.y + photo.height
        expect not box.overlaps(tab.bounding_box(css(".splitter")))
      }
    }
  }
}

test "a pick goes through Split's words, to the pixel that's under them" {
  set_time_limit(120s)
  pointer = each(Pointer.all)
  tab = open_scene("Test chart")
  tab.click("Split")
  photo = tab.bounding_box(css(".layers"))
  for word in ["Before", "After"] {
    box = word_box(tab, word)
    x = ((box.x + box.width / 2.0 - photo.x) * 900.0 / photo.width).to_int_clamped(0, 899)
    y = ((box.y + box.height / 2.0 - photo.y) * 600.0 / photo.height).to_int_clamped(0, 599)
    tab.click("Pick a gray")
    pointer.click_pixel(tab, x, y)
    wait(1s)
    expect marker_miss(tab, tab.count(css(".marker")) - 1, x, y) < 0.5
  }
}
