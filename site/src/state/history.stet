// Each scene's steps for Undo and Redo, and what counts as one.
//
// Each change is a step, except that all that one press of a key does is one, however long it's
// held. So a change that a key makes leaves its step open, and the key's repeats join that step.
// It's closed when such a key comes up or is pressed afresh, by any other change, Undo or Redo,
// and when another curve is chosen.
import extra/undo { History }
import ../rules/adjustment { Adjustment }
import ../scenes/scene { Scene }

pub type Cause = key | other

var histories = Scene.all.map(_ => History<Adjustment>.new())
var scene_with_open_step: Scene? = none

pub fn record(edited: Scene, earlier: Adjustment, cause: Cause) {
  is_joining = cause == :key and @scene_with_open_step == edited
  if not is_joining { @histories[Int(edited)].record(earlier) }
  @scene_with_open_step = if cause == :key { edited } else { none }
}

// A control whose keys make changes reports each press, repeat and release of one.
pub fn key_down(event: KeyEvent) {
  if not event.repeat { close_step() }
}

pub fn key_up() { close_step() }

pub fn close_step() { @scene_with_open_step = none }

pub fn can_undo(edited: Scene) -> Bool { @histories[Int(edited)].can_undo() }
pub fn can_redo(edited: Scene) -> Bool { @histories[Int(edited)].can_redo() }

// These return the version to go to, if there is one.
pub fn step_back(edited: Scene, take version: Adjustment) -> Adjustment? {
  if not @histories[Int(edited)].undo(edit version) { return none }
  close_step()
  version
}

pub fn step_forward(edited: Scene, take version: Adjustment) -> Adjustment? {
  if not @histories[Int(edited)].redo(edit version) { return none }
  close_step()
  version
}

pub fn forget(edited: Scene) {
  @histories[Int(edited)].clear()
  if @scene_with_open_step == edited { close_step() }
}
