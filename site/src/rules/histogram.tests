import ./color { Color }
import ./curve { Point }
import ./fixtures { curve_from, rgb, row_of }

test "each channel is counted by itself" {
  counted = of_picture(row_of([rgb(0, 7, 255), rgb(0, 8, 255), rgb(1, 9, 255)]))
  expect (counted.red.counts[0], counted.green.counts[7], counted.blue.counts[255]) == (2, 1, 3)
  expect Channel.all.map(channel => counted.get(channel).tones().size) == [2, 3, 1]
}

test "an empty picture has no tones" { expect of_picture(row_of([])).red.tones() == [] }

test "a color's curve gets its own levels, and the master gets all three after their curves" (
  colors: List<Color>,
  points: ByChannel<List<Point>>,
  master: List<Point>,
) {
  (red, green, blue) = (curve_from(points.red), curve_from(points.green), curve_from(points.blue))
  curves = Adjustment { master: curve_from(master), red, green, blue }
  for name in CurveName.all {
    var arriving = List<Level>()
    for pixel in colors {
      match name {
        :red => arriving.push(pixel.red)
        :green => arriving.push(pixel.green)
        :blue => arriving.push(pixel.blue)
        :master => arriving.extend([
          red.output(pixel.red),
          green.output(pixel.green),
          blue.output(pixel.blue),
        ])
      }
    }

    expect arriving_at(name, curves, of_picture(row_of(colors)))
      == List.filled_by(256, level => Int(arriving.count(other => other == level)))
  }
}
