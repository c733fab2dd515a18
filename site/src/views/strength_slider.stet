// The slider that eases off the whole adjustment.
import ../rules/strength { full_strength }
import ../state/drags
import ../state/history { Cause }
import ../state/work

pub view StrengthSlider() {
  // The browser reports each repeat of a held key as a change that's finished, and doesn't say
  // what made it.
  var cause = Cause.other

  fn press(event: KeyEvent) {
    if not moves_slider(event.key) { return }
    history.key_down(event)
    @cause = :key
  }

  fn release_key() {
    history.key_up()
    @cause = :other
  }

  <div class="strength">
    <label for="strength">"Strength"</label>
    <input
      id="strength"
      key={drags.sliders_called_off}
      autofocus={drags.sliders_called_off > 0}
      type="range"
      min="0"
      max={full_strength}
      value={work.shown.strength}
      aria-valuetext="{work.shown.strength}%"
      on.input={drags.pull_slider(value)}
      on.change={work.end_slide(cause: @cause)}
      // A drag that ends where it began isn't reported as a change.
      on.pointerup={work.end_slide()}
      on.pointercancel={drags.call_off_slider()}
      on.keydown={press(event)}
      on.keyup={if moves_slider(event.key) { release_key() }}
      on.blur={release_key()}
    />
    <b aria-hidden="true">"{work.shown.strength}%"</b>
  </div>
}

fn moves_slider(key: Str) -> Bool { key.starts_with("Arrow") or key.starts_with("Page") }
