import icons { Icon }
import site
import widgets/toasts
import widgets/tooltips
import ./state/editing
import ./views/costs { Costs }
import ./views/curve_panel { CurvePanel }
import ./views/histograms { Histograms }
import ./views/photo { Photo }
import ./views/scene_strip { SceneStrip }

const config = site.Config {
  base: "./",
  wasm: ["site/src/rules/develop", "site/src/scenes/scene", "site/src/views/rgba"],
}

view Page() {
  <div class="app dark" on.keydown.escape={editing.cancel_drag()}>
    <header>
      <h1><Icon name={icons.spline}/>"Photo Tone Curves"</h1>
    </header>
    <main>
      <SceneStrip/>
      <div class="stage">
        <Photo/>
        <Costs/>
      </div>
      <div class="tools">
        <CurvePanel/>
        <Histograms/>
      </div>
    </main>
    <toasts.ToastList/>
    <tooltips.Tooltips/>
  </div>
}
