// The photo, with its overlays.
import extra/zoomable { Zoomable }
import ../state/darkroom
import ../state/editing
import ../state/viewer
import ./bitmap { MarkedPrint }

pub view Photo() {
  <Zoomable label="Photo" class="photo" key={editing.chosen_scene}>
    <div class="layers">
      <MarkedPrint
        print={darkroom.print}
        kinds={viewer.overlays}
        label="{editing.chosen_scene.title}, with your curves"
      />
    </div>
  </Zoomable>
}
