// Canvases that show pixels, and follow them as they change.
import browser
import ../rules/damage { Damage, Marks }
import ../rules/picture { Picture }

pub view Bitmap(id: HtmlName, shown: Picture, ...canvas) {
  task draw {
    restart on shown

    await next_draw()
    put(id, image_of(shown))
  }

  <canvas id={id} width={shown.width} height={shown.height()} ...></canvas>
}

// It's transparent wherever a pixel has none of those `kinds` of damage.
pub view Overlay(marks: Marks, kinds: List<Damage>, width: Size, height: Size, ...canvas) {
  task draw {
    restart on marks, kinds

    await next_draw()
    put("overlay", overlay_of(marks, kinds, width, height))
  }

  <canvas id="overlay" width={width} height={height} ...></canvas>
}

fn image_of(shown: Picture) -> ImageData {
  image = ImageData(shown.width, shown.height())
  image.data.update(rgba => interleave(edit rgba, shown))
  image
}

fn overlay_of(marks: Marks, kinds: [Damage], width: Size, height: Size) -> ImageData {
  image = ImageData(width, height)

  // Banding goes on first, so that it doesn't hide clipping.
  for kind in reverse Damage.all {
    if kinds.has(kind) {
      image.data.update(rgba => stamp(edit rgba, marks.get(kind), kind))
    }
  }

  image
}

// These match the swatches in costs.css.
table ink_for(kind: Damage) -> (u8, u8, u8) {
  :shadows    => (45, 110, 255)
  :highlights => (255, 50, 50)
  :banding    => (255, 70, 235)
}

fn stamp(edit rgba: [u8], marked: [Bool], kind: Damage) {
  (red, green, blue) = ink_for(kind)
  for index in 0..marked.size {
    if marked[index] { set_pixel(edit rgba, index, red, green, blue) }
  }
}

fn interleave(edit rgba: [u8], shown: Picture) {
  planes = shown.planes
  for index in 0..shown.pixel_count() {
    set_pixel(edit rgba, index, planes.red[index], planes.green[index], planes.blue[index])
  }
}

fn set_pixel(edit rgba: [u8], index: Int, red: u8, green: u8, blue: u8) {
  rgba[4 * index] = red
  rgba[4 * index + 1] = green
  rgba[4 * index + 2] = blue
  rgba[4 * index + 3] = 255
}

fn put(id: Str, image: ImageData) {
  canvas = document.get_element_by_id(id)?.as<HTMLCanvasElement>() else return
  pen = canvas.get_context("2d") else return
  pen.put_image_data(image, 0, 0)
}
