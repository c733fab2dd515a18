import test_tabs { BrowserTab, css, open_blank_tab, wait }
import ../steps { marker_miss, open_scene, pick_at, pixel, point_at_pixel, word_box }

with test_tabs

test "each sample's marker has its name, and keeps its pixel and its size when zoomed" {
  set_time_limit(120s)
  tab = open_scene("Test chart")
  pick_at(tab, "gray", 532, 200)
  pick_at(tab, "gray", 370, 230)
  pick_at(tab, "black", 40, 170)
  expect tab.texts(css(".marker")) == ["Black", "Gray 1", "Gray 2"]
  for _ in 0..4 {
    expect marker_miss(tab, 0, 40, 170) < 0.5 and marker_miss(tab, 1, 370, 230) < 0.5
    expect tab.bounding_boxes(css(".marker"))[2].width.is_near(10.0, 0.1)
    tab.press_in("Zoom in", "enter")
    wait(1s)
  }

  expect tab.bounding_box(css(".layers")).width > 7.9 * tab.bounding_box(css(".photo")).width
  tab.click("Remove Gray 1")
  expect tab.texts(css(".marker")) == ["Black", "Gray 1"] and marker_miss(tab, 1, 532, 200) < 0.5
}

test "a marker's label stays on the photo, even in a corner of a phone's" {
  set_time_limit(120s)
  tab = open_scene("Misty lake")
  pick_at(tab, "black", 897, 597)
  pick_at(tab, "white", 715, 2)
  tab.resize(320, 700)
  photo = tab.bounding_box(css(".photo"))
  labels = tab.bounding_boxes(css(".marker span"))
  expect labels.size == 2 and tab.bounding_box(css(".layers")) == photo
  for label in labels {
    expect photo.x <= label.x and label.x + label.width <= photo.x + photo.width
    expect photo.y <= label.y and label.y + label.height <= photo.y + photo.height
  }
}

test "the original can be shown beside the result or alone, until the next edit" {
  tab = open_scene("Test chart")
  tab.click("Invert")
  tab.click("Split")
  tab.type("Where the split is", "25")
  share = tab.bounding_box(css("div.before")).width / tab.bounding_box(css("#adjusted")).width
  expect share.is_near(0.25, 0.001)
  expect tab.bounding_box(css("#original")) == tab.bounding_box(css("#adjusted"))
  expect pixel(tab, "original", 200, 200) == (51, 51, 51)
  expect pixel(tab, "adjusted", 200, 200) == (204, 204, 204)

  tab.click("Before")
  expect tab.bounding_box(css("div.before")) == tab.bounding_box(css("#adjusted"))
  tab.click("Lighten")
  expect tab.count(css("#original")) == 0
}

fn words(tab: BrowserTab) -> List<Str> {
  ["Before", "After"].filter(text => tab.has_text(css(".frame"), text))
}

fn split_line(tab: BrowserTab) -> F64 {
  if tab.count(css("div.before")) == 0 { return tab.bounding_box(css(".layers")).x }
  original = tab.bounding_box(css("div.before"))
  original.x + original.width
}

// A narrow window is a phone's, with a touch screen.
fn open_split(width: Int, height: Int) -> BrowserTab {
  tab = open_blank_tab()
  if width < 760 { tab.add_touch_screen() }
  tab.resize(width, height)
  tab.visit("/")
  wait(50ms)
  tab.click("Show me a fix")
  tab.click("Split")
  tab
}

test "Split names only the parts that show" {
  set_time_limit(120s)
  (width, height) = each((1280, 720), (390, 800))
  tab = open_split(width, height)
  expect words(tab) == ["Before", "After"]
  tab.type("Where the split is", "0")
  expect words(tab) == ["After"] and tab.count(css("#original")) == 0
  tab.type("Where the split is", "100")
  expect words(tab) == ["Before"]
  expect tab.bounding_box(css("div.before")) == tab.bounding_box(css(".photo"))

  // This is the tall pine.
  tab.type("Where the split is", "50")
  point_at_pixel(tab, 790, 250)
  tab.double_click(css(".layers"))
  tab.click("Zoom in")
  wait(1s)
  expect split_line(tab) < tab.bounding_box(css(".photo")).x and not words(tab).has("Before")
  for _ in 0..2 { tab.press_in("Zoom out", "enter") }
  wait(1s)
  expect words(tab) == ["Before", "After"]
}

test "wherever the line is, each word is whole, over its own part, and clear of the slider" {
  set_time_limit(180s)
  (width, height) = each((1280, 720), (390, 800), (320, 568))
  tab = open_split(width, height)
  for is_zoomed in [false, true] {
    if is_zoomed { tab.press_in("Zoom in", "enter") }
    wait(1s)
    for percent in [0, 1, 5, 10, 15, 20, 30, 50, 70, 80, 85, 90, 95, 99, 100] {
      tab.type("Where the split is", "{percent}")
      (photo, line, shown) = (tab.bounding_box(css(".photo")), split_line(tab), words(tab))
      for (word, left, right) in [
        ("Before", photo.x, line),
        ("After", line, photo.x + photo.width),
      ] {
        if not shown.has(word) {
          expect is_zoomed or right - left < 70.0
          continue
        }

        box = word_box(tab, word)
        expect left <= box.x and box.x + box.width <= right
        expect photo.y <= box.y and box.y + box.height <= photo.y + photo.height
        expect not box.overlaps(tab.bounding_box(css(".splitter")))
      }
    }
  }
}
