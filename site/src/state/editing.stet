// The curves that are being edited, and every way of changing them.
import storage
import widgets/toasts
import ../rules/adjustment { Adjustment, CurveName }
import ../rules/color { Level, nearest_level }
import ../rules/correction
import ../rules/curve { Curve, NoRoom, Point, max_points }
import ../rules/drag { Spot }
import ../scenes/scene { Scene }
import ./drags { PointDrag }
import ./history { Cause }

live last_scene = storage.slot("scene", Scene.lake, area: :tab)
pub live chosen_scene: Scene = @last_scene.value
pub var curve_name = CurveName.master
var selection: Size = 0

// Each scene's curves, samples and Strength are saved under its name.
live saved = storage.slot("curves", Map<Text, Adjustment>(), on.outside_change: follow_other_tab())
live settled: Adjustment = @saved.value.get(@chosen_scene.name) else Adjustment {}

// This is kept to tell which scenes another tab has changed.
var last_seen: Map<Text, Adjustment> = @saved.value

pub live can_undo = history.can_undo(@chosen_scene)
pub live can_redo = history.can_redo(@chosen_scene)

pub live shown = drags.laid_over(@settled)
pub live shown_curve: Curve = @shown.curve(@curve_name)

pub live selected: Size = drags.point?.drag.index else min(@selection, @shown_curve.points.size - 1)
pub live selected_point: Point = @shown_curve.points[@selected]

// Makes a change as one step that can be undone.
pub fn settle(next: Adjustment, cause: Cause = :other) {
  drags.call_off_point()
  if next == @settled { return }
  history.record(@chosen_scene, @settled, cause)
  save(next)
}

fn save(next: Adjustment) {
  name = @chosen_scene.name
  @last_seen[name] = next
  @saved.change(it => it[name] = next)
}

pub fn undo_step() {
  if drags.is_any_held { return drags.call_off_both() }
  if history.step_back(@chosen_scene, @settled) is some(earlier) { save(earlier) }
}

pub fn redo_step() {
  if drags.is_any_held { return }
  if history.step_forward(@chosen_scene, @settled) is some(later) { save(later) }
}

// Going on with a drag, or undoing a step, would erase what the other tab did to that scene.
fn follow_other_tab() {
  for changed in Scene.all.filter(it => @saved.value.get(it.name) != @last_seen.get(it.name)) {
    history.forget(changed)
    if changed == @chosen_scene { drags.call_off_both() }
  }

  @last_seen = @saved.value
}

fn settle_curve(next: Curve, index: Size, cause: Cause = :other) {
  settle(@settled.with_curve(@curve_name, next), cause: cause)
  @selection = index
}

pub fn choose_scene(next: Scene) {
  drags.call_off_slider()
  @last_scene.set(next)
  choose_curve(:master)
}

pub fn choose_curve(name: CurveName) {
  drags.call_off_point()
  history.close_step()
  @curve_name = name
  @selection = 0
}

pub fn select(index: Size) { @selection = index }

pub fn grab(pointer: Int, spot: Spot, reach: F64) {
  if drags.point is some(held) and held.pointer != pointer { return }
  begun = drag.begin(@settled.curve(@curve_name), spot, reach) else {
    if spot.is_on_graph() { say_no_room(:full) }
    return
  }

  drags.hold_point(PointDrag { pointer, curve_name: @curve_name, drag: begun })
}

pub fn let_go(pointer: Int) {
  ended = drags.release_point(pointer) else return
  settle_curve(ended.curve, ended.index)
}

// This saves all that shows, so a point that's being dragged too stays where it has got to.
pub fn end_slide(cause: Cause = :other) {
  next = @shown
  if drags.release_slider() { settle(next, cause: cause) }
}

pub fn replace_curve(next: Curve) { settle_curve(next, 0) }

pub fn set_input(input: Level) { move_selected(Point(input, @selected_point.output)) }
pub fn set_output(output: Level) { move_selected(Point(@selected_point.input, output)) }

pub fn nudge(across: Int, up: Int) {
  input = nearest_level(F64(@selected_point.input + across))
  output = nearest_level(F64(@selected_point.output + up))
  move_selected(Point(input, output), cause: :key)
}

fn move_selected(to: Point, cause: Cause = :other) {
  var next = copy @shown_curve
  next.move(@selected, to)
  settle_curve(next, @selected, cause: cause)
}

pub fn add_point() {
  var next = copy @shown_curve
  index = next.subdivide() catch reason { return say_no_room(reason) }
  settle_curve(next, index)
}

pub fn remove_selected() {
  var next = copy @shown_curve
  if not next.can_remove() { return }
  next.remove(@selected)
  settle_curve(next, max(@selected, 1) - 1)
}

pub fn remove_sample(index: Size) { settle_samples(correction.without_sample(@shown, index)) }

pub fn settle_samples(next: Adjustment) {
  if next.strength != @shown.strength {
    toasts.show("Strength is back at {next.strength}%, so that every sample comes out neutral.")
  }

  drags.call_off_slider()
  settle(next)
}

fn say_no_room(reason: NoRoom) {
  toasts.show(match reason {
    :full => "A curve holds {max_points} points. Remove one to make room."
    :crowded =>
      "Every input between this curve's ends has a point. Move an end outward to make room."
  })
}
