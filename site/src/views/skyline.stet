// Histograms as SVG paths, with each level one unit wide.
import ../rules/color { Level }

// Bars stand on y = 0 and rise to `height` at a count of `full`, where they're cut off. They go by
// the square root of the count, so that a tone with few pixels still shows.
pub fn skyline(counts: [Int], full: Int, height: F64) -> Text {
  bars = counts.map(count => {
    share = min(F64(count) / F64(max(full, 1)), 1.0)
    if count == 0 { "V0h1" } else { "V-{(share.sqrt() * height).to_fixed(2)}h1" }
  })

  "M0 0{bars.join("")}V0Z"
}

// A unit square at each of the levels.
pub fn ticks(levels: [Level]) -> Text { levels.map(level => "M{level} 0h1v1h-1Z").join("") }

expect skyline([0, 25, 100, 900], 100, 40.0) == "M0 0V0h1V-20.00h1V-40.00h1V-40.00h1V0Z"
expect ticks([3, 7]) == "M3 0h1v1h-1ZM7 0h1v1h-1Z"
