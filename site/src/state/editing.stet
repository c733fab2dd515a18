// The curve that's on the graph, its selected point, and every way of changing them.
import widgets/toasts
import ../rules/adjustment { CurveName }
import ../rules/color { Level, nearest_level }
import ../rules/curve { Curve, NoRoom, Point, max_points }
import ../rules/drag { Spot }
import ../scenes/scene { Scene }
import ./drags { PointDrag }
import ./history { Cause }
import ./work

pub var curve_name = CurveName.master
var selection: Size = 0

pub live shown_curve: Curve = work.shown.curve(@curve_name)
pub live selected: Size = drags.point?.drag.index else min(@selection, @shown_curve.points.size - 1)
pub live selected_point: Point = @shown_curve.points[@selected]

pub fn choose_scene(next: Scene) {
  work.open(next)
  choose_curve(:master)
}

pub fn choose_curve(name: CurveName) {
  drags.call_off_point()
  history.close_step()
  @curve_name = name
  @selection = 0
}

pub fn select(index: Size) { @selection = index }

pub fn grab(pointer: Int, spot: Spot, reach: F64) {
  if drags.point is some(held) and held.pointer != pointer { return }
  pressed = work.settled.curve(@curve_name)
  found = drag.begin(pressed, spot, reach) catch reason { return say_no_room(reason) }
  begun = found else return
  drags.hold_point(PointDrag { pointer, curve_name: @curve_name, drag: begun })
}

pub fn let_go(pointer: Int) {
  ended = drags.release_point(pointer) else return
  settle_curve(ended.curve, ended.index)
}

pub fn replace_curve(next: Curve) { settle_curve(next, 0) }

pub fn set_input(input: Level) { move_selected(Point(input, @selected_point.output)) }
pub fn set_output(output: Level) { move_selected(Point(@selected_point.input, output)) }

pub fn nudge(right: Int, up: Int) {
  input = nearest_level(F64(@selected_point.input + right))
  output = nearest_level(F64(@selected_point.output + up))
  move_selected(Point(input, output), cause: :key)
}

fn move_selected(to: Point, cause: Cause = :other) {
  var next = copy @shown_curve
  next.move(@selected, to)
  settle_curve(next, @selected, cause: cause)
}

pub fn add_point() {
  var next = copy @shown_curve
  index = next.subdivide() catch reason { return say_no_room(reason) }
  settle_curve(next, index)
}

pub fn remove_selected() {
  var next = copy @shown_curve
  if not next.can_remove() { return }
  next.remove(@selected)
  settle_curve(next, max(@selected, 1) - 1)
}

fn settle_curve(next: Curve, index: Size, cause: Cause = :other) {
  work.settle(work.settled.with_curve(@curve_name, next), cause: cause)
  @selection = index
}

fn say_no_room(reason: NoRoom) {
  toasts.show(match reason {
    :full => "A curve holds {max_points} points. Remove one to make room."
    :crowded =>
      "Every input between this curve's ends has a point. Move an end outward to make room."
  })
}
