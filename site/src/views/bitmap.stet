// Canvases that show pixels, and follow them as they change. The browser wipes a canvas when its
// graphics restart, so each is drawn again whenever it has been restored.
import browser
import ../rules/damage { Damage }
import ../rules/develop { Print }
import ../rules/picture { Picture }
import ./rgba

pub view Bitmap(id: HtmlName, shown: Picture, ...canvas) {
  var restorations = 0

  task draw {
    restart on shown, @restorations

    await next_draw()
    put(id, rgba.of_picture(shown), shown.width)
  }

  <canvas
    id={id}
    width={shown.width}
    height={shown.height}
    on.mount={element.on_contextrestored(_ => @restorations += 1)}
    ...
  ></canvas>
}

// The adjusted picture, and a second canvas to lay over it that marks those `kinds` of damage.
pub view MarkedPrint(print: Print, kinds: List<Damage>, label: Str) {
  live width = print.adjusted.width
  live height = print.adjusted.height
  var restorations = 0

  task draw {
    restart on print, kinds, @restorations

    await next_draw()
    put("adjusted", rgba.of_picture(print.adjusted), @width)
    put("overlay", rgba.of_marks(print.marks, kinds), @width)
  }

  <canvas
    id="adjusted"
    width={@width}
    height={@height}
    role="img"
    aria-label={label}
    on.mount={element.on_contextrestored(_ => @restorations += 1)}
  ></canvas>
  <canvas
    id="overlay"
    width={@width}
    height={@height}
    on.mount={element.on_contextrestored(_ => @restorations += 1)}
  ></canvas>
}

fn put(id: Str, bytes: [u8], width: Size) {
  canvas = document.get_element_by_id(id)?.as<HTMLCanvasElement>() else return
  pen = canvas.get_context("2d") else return
  pen.put_image_data(ImageData(bytes, width), 0, 0)
}
