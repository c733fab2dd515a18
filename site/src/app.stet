import site
import ./scenes/scene { photograph }
import ./views/bitmap { Bitmap, rgba_of }

const config = site.Config { wasm: ["site/src/scenes/scene"] }

live original = photograph(:lake, 600)

view Page() {
  <main class="flow">
    <Bitmap id="original" width={@original.width} rgba={rgba_of(@original)}/>
  </main>
}
