import site
import widgets/toasts
import widgets/tooltips
import ./state/drags
import ./state/keys
import ./state/picking
import ./state/work
import ./views/brief { Brief }
import ./views/costs { Costs }
import ./views/curve_panel { CurvePanel }
import ./views/histograms { Histograms }
import ./views/photo { Photo }
import ./views/photo_bar { PhotoBar }
import ./views/readings { Readings }
import ./views/scene_strip { SceneStrip }
import ./views/strength_slider { StrengthSlider }
import ./views/top_bar { TopBar }

const config = site.Config {
  base: "./",
  wasm: ["site/src/rules/develop", "site/src/scenes/scene", "site/src/views/rgba"],
}

view Page() {
  fn press(event: KeyEvent) {
    if event.key == "Escape" {
      drags.call_off_both()
      picking.choose_picker(none)
    }

    shortcut = keys.shortcut_of(event) else return
    match shortcut {
      :undo => work.undo_step()
      :redo => work.redo_step()
    }
  }

  <div class="app dark" on.keydown={press(event)}>
    <TopBar/>
    <main>
      <SceneStrip/>
      <div class="stage">
        <Brief/>
        <Photo/>
        <PhotoBar/>
        <Readings/>
        <Costs/>
      </div>
      <div class="tools">
        <CurvePanel/>
        <StrengthSlider/>
        <Histograms/>
      </div>
    </main>
    <toasts.ToastList/>
    <tooltips.Tooltips/>
  </div>
}
