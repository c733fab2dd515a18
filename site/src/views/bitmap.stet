// A canvas that shows pixels, and follows them as they change.
import browser
import ../rules/picture { Picture }

// `rgba` has four bytes for each pixel.
pub view Bitmap(id: HtmlName, width: Size, rgba: List<u8>, ...canvas) {
  live height = rgba.size / 4 / width

  task draw {
    restart on rgba

    await next_draw()
    canvas = document.get_element_by_id(id)?.as<HTMLCanvasElement>() else return
    pen = canvas.get_context("2d") else return
    pen.put_image_data(ImageData(Uint8ClampedArray(rgba), width), 0, 0)
  }

  <canvas id={id} width={width} height={@height} ...></canvas>
}

pub fn rgba_of(shown: Picture) -> List<u8> {
  var rgba = List.filled(shown.pixel_count() * 4, u8(255))
  for index in 0..shown.pixel_count() {
    rgba[4 * index] = shown.planes.red[index]
    rgba[4 * index + 1] = shown.planes.green[index]
    rgba[4 * index + 2] = shown.planes.blue[index]
  }

  rgba
}
