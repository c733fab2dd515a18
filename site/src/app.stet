import icons { Icon }
import site
import widgets/toasts
import widgets/tooltips
import ./state/darkroom
import ./state/editing
import ./views/bitmap { Bitmap, rgba_of }
import ./views/curve_panel { CurvePanel }
import ./views/histograms { Histograms }

const config = site.Config { base: "./", wasm: ["site/src/scenes/scene"] }

view Page() {
  <div class="app dark" on.keydown.escape={editing.cancel_drag()}>
    <header>
      <h1><Icon name={icons.spline}/>"Photo Tone Curves"</h1>
    </header>
    <main>
      <div class="stage">
        <Bitmap id="adjusted" width={darkroom.adjusted.width} rgba={rgba_of(darkroom.adjusted)}/>
      </div>
      <div class="tools">
        <CurvePanel/>
        <Histograms/>
      </div>
    </main>
    <toasts.ToastList/>
    <tooltips.Tooltips/>
  </div>
}
