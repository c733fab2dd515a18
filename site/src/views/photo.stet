// The photo, with its overlays.
import extra/zoomable { Zoomable }
import ../rules/picture { Place }
import ../scenes/lesson
import ../state/darkroom
import ../state/editing
import ../state/viewer
import ./bitmap { Bitmap, MarkedPrint }

pub view Photo() {
  var split = 50
  live uncovered = match viewer.comparison {
    :before => 100
    :split => @split
    :after => 0
  }

  <div class="frame">
    <Zoomable label="Photo" class="photo" key={editing.chosen_scene}>
      // This is for a tap. If Layers heard presses as well as moves, it would capture the pointer.
      <div role="presentation" on.pointerdown={viewer.point_at(place_of(event))}>
        <Layers uncovered={@uncovered}/>
      </div>
    </Zoomable>
    if viewer.comparison == :split {
      <div class="splitter">
        "Before"
        <input type="range" aria-label="Where the split is" min="0" max="100" value={edit @split}/>
        "After"
      </div>
    }
  </div>
}

// The original shows in the left `uncovered` percent of the photo.
view Layers(uncovered: Int) {
  <div
    class="layers"
    class.picking={viewer.is_picking}
    role="presentation"
    on.pointermove={viewer.point_at(place_of(event))}
    on.pointerleave={if not event.touch { viewer.point_at(none) }}
    on.click={pick(event)}
  >
    <MarkedPrint
      print={darkroom.print}
      kinds={viewer.overlays}
      label="{editing.chosen_scene.title}, with your curves"
    />
    if uncovered > 0 {
      <div class="before" style.width="{uncovered}%">
        <Bitmap id="original" shown={darkroom.original} role="img" aria-label="The original"/>
      </div>
    }
    if viewer.is_picking { <Suggestion/> }
  </div>
}

// A ring round something gray. It's also how a gray is picked from the keyboard.
view Suggestion() {
  live place = lesson.gray_thing(editing.chosen_scene).place

  <button
    class="suggestion plain"
    aria-label="Pick {lesson.gray_thing(editing.chosen_scene).name}"
    autofocus
    style.left="{@place.across * 100.0}%"
    style.top="{@place.down * 100.0}%"
    on.click={viewer.pick_gray(@place)}
  ></button>
}

// A click's own position is rounded to the screen's pixels, so the pointer's is more exact.
fn pick(click: PointerEvent) { viewer.pick_gray(viewer.pointed else place_of(click)) }

fn place_of(event: PointerEvent) -> Place {
  Place { across: event.x / event.width, down: event.y / event.height }
}
