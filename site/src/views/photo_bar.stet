// The tools under the photo.
import icons { Icon }
import ../rules/adjustment { look_up }
import ../rules/color { Color }
import ../rules/samples { Kind }
import ../scenes/lesson
import ../state/darkroom
import ../state/picking
import ../state/viewer { Comparison }
import ../state/work
import ./levels { Levels }

table effect_of(kind: Kind) -> Str {
  :black => "Sets where the red, green and blue curves start, and rebuilds them"
  :gray  => "Adds a point to the red, green and blue curves, and rebuilds them"
  :white => "Sets where the red, green and blue curves end, and rebuilds them"
}

pub view PhotoBar() {
  <div class="row">
    <div class="pickers" role="group" aria-label="Pick a sample">
      for kind in Kind.all {
        <button
          class="small picker"
          aria-pressed={picking.picker == kind}
          data-tip={effect_of(kind)}
          on.click={picking.choose_picker(if picking.picker == kind { none } else { kind })}
        >
          <Icon name={icons.pipette}/>
          "Pick a {kind.name}"
        </button>
      }
    </div>
    <p id="readout">
      if viewer.pointed_color is some(original) {
        <Swatch shown={original}/>
        " → "
        <Swatch shown={look_up(darkroom.tables, original)}/>
      } else if picking.picker is some(kind) {
        suggested = lesson.suggestion(work.chosen_scene, kind)
        "Click something that should be {kind.name}, like {suggested.name}. "
        "The arrow keys move the ring."
      } else {
        "Point at the photo to find that tone on the curve."
      }
    </p>
    <div class="segmented end" role="group" aria-label="Compare">
      for choice in Comparison.all {
        <button
          class="small"
          aria-pressed={viewer.comparison == choice}
          on.click={viewer.compare(choice)}
        >
          {choice.label}
        </button>
      }
    </div>
  </div>
}

view Swatch(shown: Color) {
  <span>
    <svg viewBox="0 0 1 1" aria-hidden="true">
      <rect width="1" height="1" fill="rgb({shown.red} {shown.green} {shown.blue})"/>
    </svg>
    <Levels shown={shown}/>
  </span>
}
