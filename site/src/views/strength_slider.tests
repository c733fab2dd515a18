import test_tabs { css, role, wait }
import ../steps {
  costs, hold_slider, open_page, open_scene, pick_at, pixel, point_at_pixel, point_to_thumb, points,
  pull, readings, restored, saved_outputs, set_strength, strength, stretch, thumb_x, tone_counts,
}

with test_tabs

fn all_three(level: Int) -> Text { "{level},{level},{level}" }

test "easing off the lake changes its costs and its meter, and nothing on the graph" {
  set_time_limit(120s)
  tab = open_page()
  expect strength(tab) == 100
  stretch(tab, 110, 180)
  expect restored(tab) == "17% restored" and costs(tab) == ["108,526", "31,679", "78,345", "0"]
  curve = tab.attribute(css(".graph .curve"), "points")
  behind = tab.attribute(css(".graph .arriving"), "d")

  set_strength(tab, 90)
  expect restored(tab) == "35% restored" and costs(tab) == ["0", "0", "75,598", "136,402"]
  expect saved_outputs(tab)[100] == all_three(10)

  set_strength(tab, 50)
  expect restored(tab) == "78% restored" and costs(tab) == ["0", "0", "30,386", "0"]
  outputs = saved_outputs(tab)
  expect outputs[100] == all_three(50) and outputs[128] == all_three(97)
  expect strength(tab) == 50 and points(tab) == [(110, 0), (180, 255)]
  expect tab.attribute(css(".graph .curve"), "points") == curve
  expect tab.attribute(css(".graph .arriving"), "d") == behind
}

test "the chart's tones are counted at the Strength that's set" {
  set_time_limit(120s)
  tab = open_scene("Test chart")
  stretch(tab, 51, 204)
  set_strength(tab, 50)
  outputs = saved_outputs(tab)
  expect [1, 51, 102, 153, 204, 254].map(level => outputs[level])
    == [1, 26, 94, 161, 229, 254].map(all_three)
  for channel in ["red", "green", "blue"] {
    expect tone_counts(tab, channel) == ["206 of 256 tones left", "50 crushed", "50 skipped"]
  }

  expect costs(tab) == ["0"; 4]

  set_strength(tab, 0)
  expect saved_outputs(tab) == List.filled_by(256, level => all_three(level))
  for channel in ["red", "green", "blue"] {
    expect tone_counts(tab, channel) == ["256 of 256 tones left", "0 crushed", "0 skipped"]
  }
}

test "presets and edits to a point leave Strength as it is" {
  set_time_limit(120s)
  tab = open_scene("Test chart")
  set_strength(tab, 25)
  tab.click("Invert")
  outputs = saved_outputs(tab)
  expect strength(tab) == 25 and outputs[0] == all_three(64) and outputs[255] == all_three(191)

  tab.click(role(:tab, "Red"))
  tab.click("Invert")
  set_strength(tab, 50)
  expect saved_outputs(tab)
    == List.filled_by(256, level => if level < 128 { "{level},127,127" } else { "{level},128,128" })

  pull(tab, (100, 155), (100, 200))
  tab.press("up")
  expect points(tab)[1] == (100, 201) and strength(tab) == 50
}

test "the table and both files follow Strength, and a fix puts it back to 100 in one step" {
  set_time_limit(120s)
  tab = open_scene("Old postcard")
  tab.click("Show me a fix")
  set_strength(tab, 60)
  expect restored(tab) == "58% restored" and costs(tab)[2] == "1,159"
  expect saved_outputs(tab)[128] == "79,135,115"

  tab.click("Lookup tables")
  wait(1s)
  expect tab.has_text(css(".sheet-body"), "your Strength of 60%")
  tab.scroll_by(
    css(".sheet-body .levels"),
    0.0,
    122.0 * tab.bounding_boxes(css("tbody tr:has(.ink-red)"))[0].height,
  )
  wait(1s)
  expect tab.texts(css("tbody tr:has(.ink-red)")).has("128 79 135 115")
  tab.click("Save .cube")
  expect tab.downloads()[1].text().lines()[2 + 128] == "0.309804 0.529412 0.450980"
  tab.click("Close")

  tab.click("Show me a fix")
  expect strength(tab) == 100 and restored(tab) == "97% restored"
  expect saved_outputs(tab)[128] == "46,139,106"
  tab.click("Undo")
  expect strength(tab) == 60 and restored(tab) == "58% restored"
}

test "the photo, the readings and the readout follow a drag before it's let go" {
  set_time_limit(120s)
  tab = open_scene("Test chart")
  pick_at(tab, "gray", 370, 200)
  tab.click("Invert")
  tab.click("Before")
  hold_slider(tab, [20])
  expect tab.attribute("After", "aria-pressed") == "true"
  expect pixel(tab, "adjusted", 370, 200) == (112, 112, 112)
  expect readings(tab) == ["Gray 1: 102 102 102 → 112 112 112, Neutral"]
  tab.pointer_up()
  point_at_pixel(tab, 370, 200)
  expect tab.texts(css("#readout")) == ["102 102 102 → 112 112 112"]
}

test "a number that's left half typed is kept when the slider is pressed" {
  tab = open_page()
  tab.type("Output", "40")
  point_to_thumb(tab, 70)
  tab.pointer_down()
  point_to_thumb(tab, 30)
  tab.pointer_up()
  expect strength(tab) == 30 and points(tab) == [(0, 40), (255, 255)]
  tab.click("Undo")
  expect strength(tab) == 100 and points(tab) == [(0, 40), (255, 255)]
}

test "a finger that starts on the slider and scrolls the page changes nothing" {
  tab = open_page()
  tab.resize(390, 800)
  tab.finger_down("Strength", thumb_x(tab, 20), 12.0)
  tab.finger_move("Strength", thumb_x(tab, 20), -150.0)
  tab.finger_up()
  expect strength(tab) == 100 and tab.is_disabled("Undo")
}
