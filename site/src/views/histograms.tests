import test_tabs { BrowserTab, css, role }
import ../scenes/scene { photograph }
import ../steps { open_page, open_scene, pull, stretch, tone_counts }

with test_tabs

fn path(tab: BrowserTab, selector: Str) -> Text { tab.attribute(css(selector), "d") else "" }

fn counts_of(plane: [u8], change: fn(Int) -> Int) -> List<Int> {
  var counts = List.filled(256, 0)
  for level in plane { counts[change(level)] += 1 }
  counts
}

// The lake has the 115 reds from 86 to 200. Tripling those from 100 to 185 keeps 86 of them, with
// a gap of two between each and the next.
test "a stretch is counted and drawn, in its own channel alone" {
  tab = open_page()
  expect tone_counts(tab, "red") == ["115 of 115 tones left", "0 crushed", "0 skipped"]
  tab.click(role(:tab, "Red"))
  stretch(tab, 100, 185)
  expect tone_counts(tab, "red") == ["86 of 115 tones left", "29 crushed", "170 skipped"]
  expect tone_counts(tab, "green")[1..] == ["0 crushed", "0 skipped"]
  expect tab.name_of(css("#histogram-red svg")) == "Red histogram of 540,000 pixels"

  plane = photograph(:lake, 600).planes.red
  expect plane.min() == 86 and plane.max() == 200
  before = counts_of(plane, level => level)
  after = counts_of(plane, level => (3 * (level - 100)).clamp(0, 255))
  tallest = before.max() else 0
  expect path(tab, "#histogram-red .before") == skyline(before, tallest * 5 / 4, 40.0)
  expect path(tab, "#histogram-red .after") == skyline(after, tallest * 5 / 4, 40.0)
  expect path(tab, "#histogram-red path.skipped").starts_with(ticks([1, 2, 4, 5, 7]))
  expect path(tab, "#histogram-red path.crushed") == ticks([0]).repeat(14) + ticks([255]).repeat(15)
  expect path(tab, ".graph .arriving") == skyline(before, tallest, 170.0)
}

// The postcard's channels all differ, and each gets a different stretch before the master inverts
// it.
test "each channel's figures and bars come from its own pixels and table" {
  set_time_limit(120s)
  tab = open_scene("Old postcard")
  tab.click("Invert")
  lows = [130, 70, 100]
  for index, channel in Channel.all {
    tab.click(role(:tab, channel.label))
    stretch(tab, lows[index], lows[index] + 85)
  }

  planes = photograph(:balloons, 600).planes
  for index, channel in Channel.all {
    outputs = List.filled_by(256, level => 255 - (3 * (level - lows[index])).clamp(0, 255))
    before = counts_of(planes.get(channel), level => level)
    after = counts_of(planes.get(channel), level => outputs[level])
    (had, left) = (before.count(count => count > 0), after.count(count => count > 0))
    var skipped = 0
    for level in lows[index]..lows[index] + 85 {
      if before[level] > 0 and before[level + 1] > 0 { skipped += 2 }
    }

    expect tone_counts(tab, channel.name)
      == ["{left} of {had} tones left", "{had - left} crushed", "{skipped} skipped"]
    full = (before.max() else 0) * 5 / 4
    expect path(tab, "#histogram-{channel.name} .before") == skyline(before, full, 40.0)
    expect path(tab, "#histogram-{channel.name} .after") == skyline(after, full, 40.0)
  }
}

test "the master's graph shows the tones that the color curves hand it" {
  tab = open_page()
  tab.click(role(:tab, "Blue"))
  pull(tab, (255, 255), (255, 0))
  tab.click(role(:tab, "Master"))

  planes = photograph(:lake, 600).planes
  var arriving = counts_of(planes.red + planes.green, level => level)
  arriving[0] = 540_000
  expect path(tab, ".graph .arriving") == skyline(arriving, 540_000, 170.0)
}
