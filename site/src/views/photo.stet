// The photo, with its overlays.
import extra/zoomable { Zoomable }
import ../state/darkroom
import ../state/editing
import ../state/viewer
import ./bitmap { Bitmap, Overlay }

pub view Photo() {
  <Zoomable label="Photo" class="photo" key={editing.chosen_scene}>
    <div class="layers">
      <Bitmap
        id="adjusted"
        class="layer"
        shown={darkroom.adjusted}
        role="img"
        aria-label="{editing.chosen_scene.title}, with your curves"
      />
      <Overlay
        class="layer"
        marks={darkroom.marks}
        kinds={viewer.overlays}
        width={darkroom.original.width}
        height={darkroom.original.height()}
      />
    </div>
  </Zoomable>
}
