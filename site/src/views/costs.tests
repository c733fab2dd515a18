import test_tabs { BrowserTab, css, role }
import ../scenes/scene { photograph }
import ../steps {
  color_points, cost_figures, costs, hold, open_page, open_scene, pixel, point_to, points, pull,
  restored, set_strength, stretch,
}

with test_tabs

// A plain model of what tripling the lake's levels from 100 to 185 does to each pixel.
fn damaged_by_tripling(kind: Damage) -> List<Int> {
  planes = photograph(:lake, 600).planes
  pixels = List.filled_by(540_000, at => [Int(planes.red[at]), planes.green[at], planes.blue[at]])
  List.filled_by(540_000, at => Int(at)).filter(at => match kind {
    :shadows => pixels[at].any(level => level <= 100)
    :highlights => pixels[at].any(level => level >= 185)
    :banding => (1 <= at % 900 <= 897
        and are_two_bands([-1, 0, 1, 2].map(step => pixels[at + step])))
      or (1 <= at / 900 <= 597
        and are_two_bands([-1, 0, 1, 2].map(step => pixels[at + 900 * step])))
    :crushed_detail => false  // The only levels that merge are those that are clipped.
  })
}

fn are_two_bands(run: [[Int; 3]]) -> Bool {
  (one, other) = (run[1], run[2])
  run[0] == one
    and run[3] == other
    and [0, 1, 2].all(at => (one[at] - other[at]).abs() <= 1)
    and [0, 1, 2].any(at => one[at] != other[at] and 100 <= min(one[at], other[at]) < 185)
}

test "each kind of damage is counted, and marked while its switch is on" {
  set_time_limit(120s)
  tab = open_page()
  expect cost_figures(tab) == ["0% 0 pixels"; 4]
  stretch(tab, 100, 185)
  tab.click("Mark lost shadows")
  tab.click("Mark blown highlights")

  expect cost_figures(tab)[3] == "0% 0 pixels"
  switches = ["Mark lost shadows", "Mark blown highlights", "Mark banding"]
  inks = [(45, 110, 255), (255, 50, 50), (70, 255, 150)]
  for index, kind in [Damage.shadows, :highlights, :banding] {
    damaged = damaged_by_tripling(kind)
    share = (F64(damaged.size) / 5400.0).to_fixed(1)
    expect cost_figures(tab)[index] == "{share}% {damaged.size.with_commas()} pixels"

    at = damaged[damaged.size / 2]
    var spared = at
    while damaged.has(spared) { spared += 1 }
    expect pixel(tab, "overlay", at % 900, at / 900) == (0, 0, 0)
    tab.click(switches[index])
    expect pixel(tab, "overlay", at % 900, at / 900) == inks[index]
    expect pixel(tab, "overlay", spared % 900, spared / 900) == (0, 0, 0)
    tab.click(switches[index])
  }
}

test "clipping is counted and marked when an end of the curve stops short of black or white" {
  set_time_limit(120s)
  tab = open_page()
  pull(tab, (0, 0), (140, 1))
  expect cost_figures(tab)
    == ["58.0% 313,111 pixels", "0% 0 pixels", "3.0% 16,092 pixels", "0% 0 pixels"]
  expect overlay_at_extremes(tab) == [(45, 110, 255), (0, 0, 0)]

  tab.click("Straight")
  pull(tab, (255, 255), (170, 253))
  expect cost_figures(tab)[..2] == ["0% 0 pixels", "31.9% 172,074 pixels"]
  expect overlay_at_extremes(tab) == [(0, 0, 0), (255, 50, 50)]
}

// The overlay's color over the lake's darkest pixel, and over its brightest.
fn overlay_at_extremes(tab: BrowserTab) -> List<(Int, Int, Int)> {
  greens = photograph(:lake, 600).planes.green
  [greens.min(), greens.max()].map(extreme => {
    at = greens.find_where(level => level == extreme) else panic("the lake has pixels")
    pixel(tab, "overlay", at % 900, at / 900)
  })
}

test "what the red curve clipped is still counted after the master is lifted" {
  tab = open_page()
  tab.click("Red")
  pull(tab, (0, 0), (140, 0))
  expect cost_figures(tab)[0] == "57.4% 310,199 pixels"
  tab.click("Master")
  pull(tab, (0, 0), (0, 40))
  expect points(tab) == [(0, 40), (255, 255)]
  expect cost_figures(tab)[0] == "57.4% 310,199 pixels"
}

test "crushed detail is counted and marked as a drag goes, until its switch is turned off" {
  set_time_limit(120s)
  tab = open_page()
  expect tab.texts(css(".costs .title"))[2..] == ["Banding", "Crushed detail"]
  hold(tab, (170, 170), (170, 253))
  expect cost_figures(tab) == ["0% 0 pixels", "0% 0 pixels", "0% 0 pixels", "46.5% 251,318 pixels"]
  expect overlay_at_extremes(tab) == [(0, 0, 0), (255, 178, 87)]

  point_to(tab, 140, 3)
  expect cost_figures(tab)
    == ["0% 0 pixels", "0% 0 pixels", "0.1% 676 pixels", "61.7% 333,141 pixels"]
  expect overlay_at_extremes(tab) == [(255, 178, 87), (0, 0, 0)]

  tab.pointer_up()
  tab.click("Mark crushed detail")
  expect cost_figures(tab)[3] == "61.7% 333,141 pixels"
  expect overlay_at_extremes(tab) == [(0, 0, 0), (0, 0, 0)]
}

test "lost shadows don't become crushed detail when their overlay is off" {
  set_time_limit(120s)
  tab = open_page()
  pull(tab, (0, 0), (140, 0))
  expect cost_figures(tab)[0] == "58.0% 313,111 pixels" and cost_figures(tab)[3] == "0% 0 pixels"
  tab.click("Mark lost shadows")
  expect cost_figures(tab)[0] == "58.0% 313,111 pixels" and cost_figures(tab)[3] == "0% 0 pixels"
  expect overlay_at_extremes(tab) == [(0, 0, 0), (0, 0, 0)]
}

test "three color curves give all four kinds of damage at once, and easing off spares most of it" {
  set_time_limit(120s)
  tab = open_scene("Pool hall")
  tab.click(role(:tab, "Red"))
  pull(tab, (0, 0), (40, 0))
  tab.click(role(:tab, "Green"))
  pull(tab, (100, 100), (100, 100))
  pull(tab, (140, 140), (140, 104))
  tab.click(role(:tab, "Blue"))
  pull(tab, (255, 255), (80, 255))
  expect color_points(tab)
    == [[(40, 0), (255, 255)], [(0, 0), (100, 100), (140, 104), (255, 255)], [(0, 0), (80, 255)]]
  expect restored(tab) == "17% restored" and costs(tab) == ["61,643", "63,146", "14,893", "149,869"]

  set_strength(tab, 70)
  expect restored(tab) == "42% restored" and costs(tab) == ["0", "3", "7,094", "0"]
}

test "each figure says what it counts" {
  expect open_page().texts(css(".costs small")) == [
    "A channel hit 0, or went flat at its darkest.",
    "A channel hit 255, or went flat at its brightest.",
    "A smooth blend broke into steps.",
    "Five or more tones merged into one.",
  ]
}
