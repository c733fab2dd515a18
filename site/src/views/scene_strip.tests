import test_tabs { BrowserTab, css, open_blank_tab, wait }
import ../steps {
  cost_figures, open_page, open_scene, pixel, points, restored, restored_bar, tone_counts,
}

with test_tabs

test "after several quick choices, the last scene is the one that's painted" {
  tab = open_page()
  tab.click("Pool hall")
  tab.click("Test chart")
  wait(50ms)
  expect tab.attribute(css("#adjusted"), "width") == "900"
  expect pixel(tab, "adjusted", 200, 200) == (51, 51, 51)
}

test "a scene's button shows that scene" {
  expect pixel(open_page(), "preview-chart", 200, 200) == (51, 51, 51)
}

test "the first figures for a scene with saved curves are those of its full-size picture" {
  set_time_limit(120s)
  earlier = open_scene("Lighthouse")
  earlier.click("Show me a fix")
  earlier.close()

  tab = open_page()
  tab.click("Lighthouse")
  expect points(tab) == [(0, 0), (13, 52), (48, 141), (105, 255)]
  expect cost_figures(tab) == ["– pixels"; 4]
  expect tone_counts(tab, "blue") == ["– tones left", "– crushed", "– skipped"]
  expect restored(tab) == "– restored"
  expect restored_bar(tab) == 0 and tab.attribute(css("progress"), "aria-hidden") == "true"

  banding = css("#cost-banding .figure")
  counted = "6.6% 35,495 pixels"
  always(() => ["– pixels", counted].has(tab.texts(banding)[0]), () => wait(50ms))
  expect tab.texts(banding) == [counted]
  expect tone_counts(tab, "blue")[0] == "92 of 92 tones left"
  expect restored(tab) == "98% restored"
}

// Each piece of text with a digit in it, whether it's shown or only read out.
fn numbers(tab: BrowserTab) -> List<Text> {
  var pieces = tab.screen().replace(" | ", "\n")

  // The screen's text runs each cost's figure into its sentence, which may name a level.
  for sentence in tab.texts(css(".costs small")) {
    pieces = pieces.replace(sentence, "\n{sentence}\n")
  }

  pieces.lines().filter(piece => piece.bytes.any(byte => byte.is_digit())).map(piece => copy piece)
}

test "no number on the page changes, and no part of it moves, when the painting is done" {
  set_time_limit(180s)
  (width, height) = each((1280, 720), (390, 800))
  tab = open_blank_tab()
  tab.resize(width, height)
  tab.visit("/")
  parts = css(".goal > *, progress, .photo, .costs label, .costs small, .graph, .histograms svg")
  for subject in Scene.all {
    tab.click(subject.title)
    tab.click("Matte")
    tab.type("Input", "120")
    tab.press("enter")
    tab.point_at(css(".layers"), 101.0, 203.0)
    expect points(tab)[0] == (63, 40) and tab.attribute(css("#adjusted"), "width") == "180"
    (early, places) = (numbers(tab), tab.bounding_boxes(parts))

    wait(50ms)
    expect tab.attribute(css("#adjusted"), "width") == "900"
    settled = numbers(tab)
    expect early.filter(piece => not settled.has(piece)) == []
    expect tab.bounding_boxes(parts) == places
  }
}
