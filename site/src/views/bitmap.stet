// The page's one kind of canvas, which shows pixels and follows them as they change.
import browser
import ../rules/damage { Damage }
import ../rules/develop { Print }
import ../rules/picture { Picture }
import ./rgba

// The last two hold a whole Print, since that's quicker to tell from the next than its pixels are.
pub type Pixels = plain(Picture) | adjusted(Print) | overlay(Print, List<Damage>)

pub view Bitmap(id: HtmlName, shown: Pixels, ...canvas) {
  live size = size_of(shown)

  // The browser wipes a canvas when its graphics restart, and then says that it has restored it.
  var restorations = 0

  task draw {
    restart on shown, @restorations

    await next_draw()
    put(id, bytes_of(shown), @size.0)
  }

  <canvas
    id={id}
    width={@size.0}
    height={@size.1}
    on.mount={element.on_contextrestored(_ => @restorations += 1)}
    ...
  ></canvas>
}

fn size_of(shown: Pixels) -> (Size, Size) {
  match shown {
    :plain(original) => (original.width, original.height)
    :adjusted(print) | :overlay(print, _) => (print.adjusted.width, print.adjusted.height)
  }
}

fn bytes_of(shown: Pixels) -> List<u8> {
  match shown {
    :plain(original) => rgba.of_picture(original)
    :adjusted(print) => rgba.of_picture(print.adjusted)
    :overlay(print, kinds) => rgba.of_marks(print.marks, kinds)
  }
}

fn put(id: Str, bytes: [u8], width: Size) {
  canvas = document.get_element_by_id(id)?.as<HTMLCanvasElement>() else return
  pen = canvas.get_context("2d") else return
  pen.put_image_data(ImageData(bytes, width), 0, 0)
}
