// Each scene's work, which is its curves, samples and Strength. It's saved at every step, and
// follows what other tabs save.
import storage
import ../rules/adjustment { Adjustment }
import ../scenes/scene { Scene }
import ./drags
import ./history { Cause }

live last_scene = storage.slot("scene", Scene.lake, area: :tab)
pub live chosen_scene: Scene = @last_scene.value

// Each scene's work is saved under its name.
live saved = storage.slot("curves", Map<Text, Adjustment>(), on.outside_change: follow_other_tab())

// This is kept to tell which scenes another tab has changed.
var last_seen: Map<Text, Adjustment> = @saved.value

// The chosen scene's work as it's saved, and as it shows while a drag goes on.
pub live settled: Adjustment = @saved.value.get(@chosen_scene.name) else Adjustment {}
pub live shown = drags.laid_over(@settled)

pub live can_undo = history.can_undo(@chosen_scene)
pub live can_redo = history.can_redo(@chosen_scene)

pub fn open(next: Scene) {
  drags.call_off_both()
  @last_scene.set(next)
}

// Makes a change as a step that can be undone. A point's drag would save the old curve over it.
pub fn settle(next: Adjustment, cause: Cause = :other) {
  drags.call_off_point()
  if next == @settled { return }
  history.record(@chosen_scene, @settled, cause)
  save(next)
}

// This saves all that shows, so a point that's being dragged too stays where it has got to.
pub fn end_slide(cause: Cause = :other) {
  next = @shown
  if drags.release_slider() { settle(next, cause: cause) }
}

pub fn undo_step() {
  if drags.is_any_held { return drags.call_off_both() }
  if history.step_back(@chosen_scene, @settled) is some(earlier) { save(earlier) }
}

pub fn redo_step() {
  if drags.is_any_held { return }
  if history.step_forward(@chosen_scene, @settled) is some(later) { save(later) }
}

fn save(next: Adjustment) {
  name = @chosen_scene.name
  @last_seen[name] = next
  @saved.change(it => it[name] = next)
}

// Going on with a drag, or undoing a step, would erase what the other tab did to that scene.
fn follow_other_tab() {
  for changed in Scene.all.filter(it => @saved.value.get(it.name) != @last_seen.get(it.name)) {
    history.forget(changed)
    if changed == @chosen_scene { drags.call_off_both() }
  }

  @last_seen = @saved.value
}
