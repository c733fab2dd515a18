// The tools under the photo.
import icons { Icon }
import ../scenes/lesson
import ../state/editing
import ../state/viewer

pub view PhotoBar() {
  <div class="row">
    <button class="small picker" aria-pressed={viewer.is_picking} data-tip="Replaces the inner points of the red, green and blue curves" on.click={viewer.set_picking(not viewer.is_picking)}>
      <Icon name={icons.pipette}/>
      "Pick a gray"
    </button>
    <p id="readout">
      if viewer.is_picking {
        "Click something that should be gray, like {lesson.gray_thing(editing.chosen_scene).name}."
      }
    </p>
  </div>
}
