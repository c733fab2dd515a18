// What the page tests do and read again and again.
import test_tabs { BoundingBox, BrowserTab, css, open_tab, role, wait }

// Opens the page, and waits for its scene to be painted.
pub fn open_page() -> BrowserTab {
  tab = open_tab("/")
  wait(50ms)
  tab
}

pub fn open_scene(title: Str) -> BrowserTab {
  tab = open_tab("/")
  tab.click(title)
  wait(50ms)
  tab
}

pub fn number(text: Text?) -> Int { text?.to_int() else panic("it's a number") }

// The latest toast, without its button.
pub fn said(tab: BrowserTab) -> Text {
  (tab.texts(css(".toast")).first() else "").replace(" ×", "")
}

// The graph.

pub fn graph() -> Text { css(".graph") }

pub const diagonal: List<(Int, Int)> = [(0, 0), (255, 255)]

// The diagonal, once (100, 100) has been pulled to (100, 140).
pub const lifted: List<(Int, Int)> = [(0, 0), (100, 140), (255, 255)]

pub fn point_to(tab: BrowserTab, input: Int, output: Int) {
  tab.point_at(graph(), F64(input), F64(255 - output))
}

// Drags on the graph, and doesn't let go.
pub fn hold(tab: BrowserTab, from: (Int, Int), to: (Int, Int)) {
  point_to(tab, from.0, from.1)
  tab.pointer_down()
  point_to(tab, to.0, to.1)
}

pub fn pull(tab: BrowserTab, from: (Int, Int), to: (Int, Int)) {
  hold(tab, from, to)
  tab.pointer_up()
}

// Pulls in the ends of a straight curve, so that it takes `low` to black and `high` to white.
pub fn stretch(tab: BrowserTab, low: Int, high: Int) {
  pull(tab, (0, 0), (low, 0))
  pull(tab, (255, 255), (high, 255))
}

// The points of the curve that's showing, read from where they're drawn.
pub fn points(tab: BrowserTab) -> List<(Int, Int)> {
  List.filled_by(tab.count(css(".handle")), index => {
    handle = css("#point-{index}")
    (number(tab.attribute(handle, "cx")), 255 - number(tab.attribute(handle, "cy")))
  })
}

// The red, green and blue curves' points. It leaves the blue one showing.
pub fn color_points(tab: BrowserTab) -> List<List<(Int, Int)>> {
  ["Red", "Green", "Blue"].map(name => {
    tab.click(role(:tab, name))
    points(tab)
  })
}

// Where a channel of the pixel that's pointed at meets the curve.
pub fn probe(tab: BrowserTab, channel: Str) -> List<Text?> {
  ["cx", "cy"].map(name => tab.attribute(css(".probe.ink-{channel} circle"), name))
}

pub fn fields(tab: BrowserTab) -> (Text, Text) { (tab.value("Input"), tab.value("Output")) }

// The Strength slider.

// The slider's value, which has to be the one that's written beside it.
pub fn strength(tab: BrowserTab) -> Int {
  expect tab.texts(css(".strength b")) == ["{tab.value("Strength")}%"]
  number(tab.value("Strength"))
}

pub fn set_strength(tab: BrowserTab, percent: Int) { tab.type("Strength", "{percent}") }

// How far along the slider its thumb's middle would be at that value. The thumb is 16 pixels wide.
pub fn thumb_x(tab: BrowserTab, percent: Int) -> F64 {
  8.0 + (tab.bounding_box("Strength").width - 16.0) * F64(percent) / 100.0
}

pub fn point_to_thumb(tab: BrowserTab, percent: Int) {
  tab.point_at("Strength", thumb_x(tab, percent), 12.0)
}

// Drags the thumb by way of each value, and doesn't let go.
pub fn hold_slider(tab: BrowserTab, stops: [Int]) {
  point_to_thumb(tab, strength(tab))
  tab.pointer_down()
  for percent in stops {
    point_to_thumb(tab, percent)
    expect strength(tab) == percent
  }
}

// The photo, and its samples.

// The color of one of the 900 by 600 pixels of a canvas.
pub fn pixel(tab: BrowserTab, id: Str, x: Int, y: Int) -> (Int, Int, Int) {
  scale = tab.bounding_box(css("#{id}")).width / 900.0
  found = tab.color_at(css("#{id}"), (F64(x) + 0.5) * scale, (F64(y) + 0.5) * scale)
  (found.r, found.g, found.b)
}

// Points at one of the photo's 900 by 600 pixels.
pub fn point_at_pixel(tab: BrowserTab, x: Int, y: Int) {
  scale = tab.bounding_box(css(".layers")).width / 900.0
  tab.point_at(css(".layers"), (F64(x) + 0.5) * scale, (F64(y) + 0.5) * scale)
}

pub fn click_pixel(tab: BrowserTab, x: Int, y: Int) {
  point_at_pixel(tab, x, y)
  tab.pointer_down()
  tab.pointer_up()
}

pub fn tap_pixel(tab: BrowserTab, x: Int, y: Int) {
  scale = tab.bounding_box(css(".layers")).width / 900.0
  tab.finger_down(css(".layers"), (F64(x) + 0.5) * scale, (F64(y) + 0.5) * scale)
  tab.finger_up()
}

// A refusal leaves the picker on, and then pressing its button would put it away.
pub fn pick_at(tab: BrowserTab, kind: Str, x: Int, y: Int) {
  if tab.attribute("Pick a {kind}", "aria-pressed") != "true" { tab.click("Pick a {kind}") }
  click_pixel(tab, x, y)
}

// A black, four grays and a white on the test chart.
pub fn pick_six(tab: BrowserTab) {
  pick_at(tab, "black", 122, 200)
  for x in [370, 450, 532, 615] { pick_at(tab, "gray", x, 200) }
  pick_at(tab, "white", 860, 200)
}

// How far the middle of a marker is from that of a pixel, on the screen.
pub fn marker_miss(tab: BrowserTab, index: Size, x: Int, y: Int) -> F64 {
  (marker, photo) = (tab.bounding_boxes(css(".marker"))[index], tab.bounding_box(css(".layers")))
  across = marker.x + marker.width / 2.0 - photo.x - (F64(x) + 0.5) * photo.width / 900.0
  across.hypot(marker.y + marker.height / 2.0 - photo.y - (F64(y) + 0.5) * photo.height / 600.0)
}

// Where Split has written "Before" or "After".
pub fn word_box(tab: BrowserTab, word: Str) -> BoundingBox {
  tab.bounding_box(css(".frame span", text: word))
}

// Each is like "Gray 1: 169 118 135 → 119 119 119, Neutral".
pub fn readings(tab: BrowserTab) -> List<Text> {
  [names, levels, verdicts] = ["strong", ".levels", "small"].map(
    part => tab.texts(css(".readings {part}"))
  ) else panic("there are three")
  List.filled_by(
    names.size,
    at => "{names[at]}: {levels[2 * at]} {levels[2 * at + 1]}, {verdicts[at]}",
  )
}

const postcard_curves: List<List<(Int, Int)>> = [
  [(109, 0), (169, 119), (240, 255)],
  [(47, 0), (118, 119), (198, 255)],
  [(85, 0), (135, 119), (190, 255)],
]

pub const postcard_readings: List<Text> = [
  "Black: 109 47 85 → 0 0 0, Neutral",
  "Gray 1: 169 118 135 → 119 119 119, Neutral",
  "White: 240 198 190 → 255 255 255, Neutral",
]

pub fn picked_postcard() -> BrowserTab {
  tab = open_scene("Old postcard")
  pick_at(tab, "gray", 441, 552)
  pick_at(tab, "black", 281, 365)
  pick_at(tab, "white", 387, 133)
  tab
}

pub fn expect_picked_postcard(tab: BrowserTab) {
  expect readings(tab) == postcard_readings
  expect color_points(tab) == postcard_curves
}

// For a test that tries both the mouse and a finger.
pub type Pointer = mouse | finger

pub fn Pointer.press(self, tab: BrowserTab, at: (Int, Int)) {
  match self {
    :mouse => hold(tab, at, at)
    :finger => tab.finger_down(graph(), F64(at.0), F64(255 - at.1))
  }
}

pub fn Pointer.release(self, tab: BrowserTab) {
  match self {
    :mouse => tab.pointer_up()
    :finger => tab.finger_up()
  }
}

pub fn Pointer.click_pixel(self, tab: BrowserTab, x: Int, y: Int) {
  match self {
    :mouse => click_pixel(tab, x, y)
    :finger => tap_pixel(tab, x, y)
  }
}

// What the adjustment comes to.

// The meter's words, such as "97% restored".
pub fn restored(tab: BrowserTab) -> Text {
  [words] = tab.texts(css("#restored")) else panic("the scene has one meter")
  words
}

// How much of the meter's bar is filled, in percent.
pub fn restored_bar(tab: BrowserTab) -> Int { number(tab.attribute(css("progress"), "value")) }

// The four costs as they're written, such as "0.5% 2,520 pixels".
pub fn cost_figures(tab: BrowserTab) -> List<Text> { tab.texts(css(".costs .figure")) }

// The four costs, in pixels.
pub fn costs(tab: BrowserTab) -> List<Text> {
  cost_figures(tab).map(figure => figure.split(' ').list()[1])
}

// The tones that are left, crushed and skipped, as they're written over a channel's histogram.
pub fn tone_counts(tab: BrowserTab, channel: Str) -> List<Text> {
  tab.texts(css("#histogram-{channel} span"))
}

// Each input's red, green and blue outputs, from a CSV file that's saved now.
pub fn saved_outputs(tab: BrowserTab) -> List<Text> {
  tab.click("Lookup tables")
  tab.click("Save CSV")
  tab.click("Close")
  file = tab.downloads().last() else panic("one was saved")
  file.text().lines()[1..].map(line => line.cut(',').1 else "")
}
