// The tools under the photo.
import icons { Icon }
import ../rules/adjustment { look_up }
import ../rules/color { Channel, Color }
import ../scenes/lesson
import ../state/darkroom
import ../state/editing
import ../state/viewer { Comparison }

pub view PhotoBar() {
  <div class="row">
    <button
      class="small picker"
      aria-pressed={viewer.is_picking}
      data-tip="Replaces the inner points of the red, green and blue curves"
      on.click={viewer.set_picking(not viewer.is_picking)}
    >
      <Icon name={icons.pipette}/>
      "Pick a gray"
    </button>
    <p id="readout">
      if viewer.pointed_color is some(original) {
        <Swatch shown={original}/>
        " → "
        <Swatch shown={look_up(darkroom.tables, original)}/>
      } else if viewer.is_picking {
        "Click something that should be gray, like {lesson.gray_thing(editing.chosen_scene).name}. "
        "The arrow keys move the ring."
      } else {
        "Point at the photo to find that tone on the curve."
      }
    </p>
    <div class="segmented end" role="group" aria-label="Compare">
      for choice in Comparison.all {
        <button
          class="small"
          aria-pressed={viewer.comparison == choice}
          on.click={viewer.compare(choice)}
        >
          {choice.label}
        </button>
      }
    </div>
  </div>
}

view Swatch(shown: Color) {
  <svg viewBox="0 0 1 1" aria-hidden="true">
    <rect width="1" height="1" fill="rgb({shown.red} {shown.green} {shown.blue})"/>
  </svg>
  for channel in Channel.all { <b class="ink-{channel.name}">" {shown.get(channel)}"</b> }
}
