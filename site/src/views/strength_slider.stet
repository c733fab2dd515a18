// The slider that eases off the whole adjustment.
import ../rules/strength { full_strength }
import ../state/drags
import ../state/editing

pub view StrengthSlider() {
  // The browser reports each repeat of a held key as a change that's finished.
  var is_key_down = false

  fn press(event: KeyEvent) {
    if not moves_slider(event.key) { return }
    if not event.repeat { editing.end_step() }
    @is_key_down = true
  }

  fn release_key() {
    editing.end_step()
    @is_key_down = false
  }

  <div class="strength">
    <label for="strength">"Strength"</label>
    <input
      id="strength"
      key={drags.sliders_called_off}
      autofocus={drags.sliders_called_off > 0}
      type="range"
      min="0"
      max={full_strength}
      value={editing.shown.strength}
      aria-valuetext="{editing.shown.strength}%"
      on.input={drags.pull_slider(value)}
      on.change={editing.end_slide(is_nudge: @is_key_down)}
      // A drag that ends where it began isn't reported as a change.
      on.pointerup={editing.end_slide()}
      on.pointercancel={drags.call_off_slider()}
      on.keydown={press(event)}
      on.keyup={if moves_slider(event.key) { release_key() }}
      on.blur={release_key()}
    />
    <b aria-hidden="true">"{editing.shown.strength}%"</b>
  </div>
}

fn moves_slider(key: Str) -> Bool { key.starts_with("Arrow") or key.starts_with("Page") }
