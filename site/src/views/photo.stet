// The photo, with its overlays.
import extra/zoomable { Zoom, Zoomable }
import ../rules/picture { Place }
import ../rules/samples { Kind, Sample }
import ../scenes/lesson
import ../scenes/scene { full_height, full_width }
import ../state/darkroom
import ../state/keys
import ../state/picking
import ../state/viewer
import ../state/work
import ./bitmap { Bitmap }

pub view Photo() {
  var split = 50
  live uncovered = match viewer.comparison {
    :before => 100
    :split => @split
    :after => 0
  }

  <div class="frame">
    <ZoomedPhoto uncovered={@uncovered} key={work.chosen_scene}/>
    if viewer.comparison == :split {
      <div class="splitter">
        <input type="range" aria-label="Where the split is" min="0" max="100" value={edit @split}/>
      </div>
    }
  </div>
}

view ZoomedPhoto(uncovered: Int) {
  var zoom = Zoom.new()

  <Zoomable label="Photo" class="photo" zoom={edit @zoom}>
    // This is for a tap. If Layers heard presses as well as moves, it would capture the pointer.
    <div role="presentation" on.pointerdown={viewer.point_at(place_of(event))}>
      <Layers
        uncovered={uncovered}
        scale={@zoom.scale}
        on.aim={@zoom = centered_on(value, @zoom.scale)}
      />
    </div>
  </Zoomable>
}

// Near an edge it stops short, so that the photo still fills its frame.
fn centered_on(place: Place, scale: F64) -> Zoom {
  (low, high) = (0.5 / scale, 1.0 - 0.5 / scale)
  Zoom.new(scale: scale, x: place.across.clamp(low, high), y: place.down.clamp(low, high))
}

// The original shows in the left `uncovered` percent of the photo.
view Layers(uncovered: Int, scale: F64, on.aim: Place) {
  <div
    class="layers"
    class.picking={picking.picker is not none}
    role="presentation"
    on.pointermove={viewer.point_at(place_of(event))}
    on.pointerleave={if not event.touch { viewer.point_at(none) }}
    on.click={pick(event)}
  >
    <Bitmap
      id="adjusted"
      shown={:adjusted(darkroom.print)}
      role="img"
      aria-label="{work.chosen_scene.title}, with your curves"
    />
    <Bitmap id="overlay" shown={:overlay(darkroom.print, viewer.overlays)}/>
    if uncovered > 0 {
      <div class="before" style.width="{uncovered}%">
        <Bitmap
          id="original"
          shown={:plain(darkroom.original)}
          role="img"
          aria-label="The original"
        />
      </div>
    }
    if viewer.comparison == :split and scale == 1.0 {
      <div class="parts">
        <div style.width="{uncovered}%"><span>"Before"</span></div>
        <div style.width="{100 - uncovered}%"><span>"After"</span></div>
      </div>
    }
    for index, sample in work.shown.samples.all key index {
      <Marker sample={sample} name={work.shown.samples.name(index)} scale={scale}/>
    }
    if picking.picker is some(kind) {
      <Suggestion kind={kind} key={kind} on.aim={on.aim(value)}/>
    }
  </div>
}

// It shrinks by as much as the photo is zoomed, so it stays the same size on the screen. Near an
// edge, its label goes on the other side.
view Marker(sample: Sample, name: Str, scale: F64) {
  live place = Place.middle_of(sample.x, sample.y, full_width, full_height)

  <div
    class="marker"
    class.at-right={@place.across > 0.8}
    class.at-bottom={@place.down > 0.8}
    aria-hidden="true"
    style.left="{@place.across * 100.0}%"
    style.top="{@place.down * 100.0}%"
    style.scale="{1.0 / scale}"
  >
    <span>{name}</span>
  </div>
}

// A ring round something to pick. It's also the keyboard's pointer, which the arrow keys move.
view Suggestion(kind: Kind, on.aim: Place) {
  live suggested = lesson.suggestion(work.chosen_scene, kind)
  var moved_to: Place? = none
  live place: Place = @moved_to else @suggested.place

  fn steer(event: KeyEvent) {
    move = keys.move_of(event) else return
    event.prevent_default()
    event.stop_propagation()
    @moved_to = @place.moved((move.right, -move.up), full_width, full_height)
    viewer.point_at(@place)
    on.aim(@place)
  }

  fn pick_middle(click: PointerEvent) {
    // If this spot is refused, the photo mustn't go on to pick the one under the mouse.
    click.stop_propagation()
    picking.pick(@place)
  }

  <button
    class="suggestion plain"
    aria-label="Pick {if @moved_to is none { @suggested.name } else { "this spot" }}"
    autofocus
    style.left="{@place.across * 100.0}%"
    style.top="{@place.down * 100.0}%"
    on.keydown={steer(event)}
    on.click={pick_middle(event)}
  ></button>
}

// A click's own position is rounded to the screen's pixels, so the pointer's is more exact.
fn pick(click: PointerEvent) { picking.pick(viewer.pointed else place_of(click)) }

fn place_of(event: PointerEvent) -> Place {
  Place { across: event.x / event.width, down: event.y / event.height }
}
