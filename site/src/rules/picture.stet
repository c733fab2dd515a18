// A picture, kept as one plane of levels for each channel, row by row.
import ./adjustment { Table, Tables }
import ./color { ByChannel, Channel, Color, Level, by_channel }

pub data Picture { width: Size, height: Size, planes: ByChannel<List<Level>> }
  where planes.red.size == planes.green.size == planes.blue.size == width * height

pub fn Picture.painted(width: Size, height: Size, color_at: fn(Int, Int) -> Color) -> Picture {
  claim result.width == width and result.height == height

  var planes = by_channel(_ => List.filled(width * height, u8(0)))
  for index in 0..width * height {
    painted = color_at(index % width, index / width)
    planes.red[index] = painted.red
    planes.green[index] = painted.green
    planes.blue[index] = painted.blue
  }

  Picture { width, height, planes }
}

pub fn Picture.pixel_count(self) -> Size {
  claim result == @width * @height

  @planes.red.size
}

pub fn Picture.pixel(self, index: Size) -> Color {
  require index < @pixel_count()

  ByChannel { red: @planes.red[index], green: @planes.green[index], blue: @planes.blue[index] }
}

pub fn Picture.adjusted(self, tables: Tables) -> Picture {
  claim result.width == @width and result.height == @height
  claim result.pixel_count() == @pixel_count()

  // What's shown is exactly what the tables give.
  claim every channel: Channel {
    every index in 0..@pixel_count() {
      result.planes.get(channel)[index] == tables.get(channel).outputs[@planes.get(channel)[index]]
    }
  }

  planes = by_channel(channel => passed_through(@planes.get(channel), tables.get(channel)))
  Picture { width: @width, height: @height, planes }
}

fn passed_through(plane: [Level], table: Table) -> List<Level> {
  // In a browser this loop is several times faster than `map`.
  var outputs = List.filled(plane.size, u8(0))
  for index in 0..plane.size { outputs[index] = table.outputs[plane[index]] }
  outputs
}

// A place in a picture of any size, as shares of its width and height.
pub data Place { across: F64, down: F64 }

// A place that's off the picture gets the nearest pixel.
pub fn Place.pixel_in(self, width: Size, height: Size) -> (Int, Int) {
  require width > 0 and height > 0
  claim 0 <= result.0 < width and 0 <= result.1 < height

  x = (@across * F64(width)).floor().to_int_clamped(0, width - 1)
  (x, (@down * F64(height)).floor().to_int_clamped(0, height - 1))
}

pub fn Place.middle_of(x: Int, y: Int, width: Size, height: Size) -> Place {
  Place { across: (F64(x) + 0.5) / F64(width), down: (F64(y) + 0.5) / F64(height) }
}

// The middle of the pixel that's so many across and down from this one, stopping at the edges.
pub fn Place.moved(self, step: (Int, Int), width: Size, height: Size) -> Place {
  (x, y) = @pixel_in(width, height)
  (moved_x, moved_y) = ((x + step.0).clamp(0, width - 1), (y + step.1).clamp(0, height - 1))
  Place.middle_of(moved_x, moved_y, width, height)
}
