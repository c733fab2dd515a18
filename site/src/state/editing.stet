// The curves that are being edited, and every way of changing them.
import widgets/toasts
import ../rules/adjustment { Adjustment, CurveName }
import ../rules/curve { Curve, Point, max_points }
import ../rules/drag { Drag, Spot }
import ../scenes/scene { Scene }

pub var chosen_scene = Scene.lake
pub var curve_name = CurveName.master

var adjustments = Map<Scene, Adjustment>()
live settled: Adjustment = @adjustments.get(@chosen_scene) else Adjustment {}
var selection: Size = 0

// A drag changes nothing until it's let go, so to call one off is just to forget it.
data Hold { pointer: Int, drag: Drag }
var hold: Hold? = none

pub live shown_curve: Curve = @hold?.drag.curve else @settled.curve(@curve_name)
pub live shown = @settled.with_curve(@curve_name, @shown_curve)
pub live selected: Size = @hold?.drag.index else min(@selection, @shown_curve.points.size - 1)

fn settle(next: Adjustment) {
  @hold = none
  @adjustments[@chosen_scene] = next
}

fn settle_curve(next: Curve, index: Size) {
  settle(@settled.with_curve(@curve_name, next))
  @selection = index
}

pub fn choose_scene(next: Scene) {
  @chosen_scene = next
  choose_curve(:master)
}

pub fn choose_curve(name: CurveName) {
  @hold = none
  @curve_name = name
  @selection = 0
}

pub fn select(index: Size) { @selection = index }

pub fn grab(pointer: Int, spot: Spot, reach: F64) {
  if @hold is some(held) and held.pointer != pointer { return }
  begun = drag.begin(@settled.curve(@curve_name), spot, reach) else return say_curve_is_full()
  @hold = Hold { pointer, drag: begun }
}

pub fn pull(pointer: Int, spot: Spot) {
  if edit @hold is some(held) and held.pointer == pointer { held.drag.follow(spot) }
}

pub fn let_go(pointer: Int) {
  held = @hold else return
  if held.pointer == pointer { settle_curve(held.drag.curve, held.drag.index) }
}

pub fn cancel_drag() { @hold = none }

pub fn move_selected(to: Point) {
  var next = copy @shown_curve
  next.move(@selected, to)
  settle_curve(next, @selected)
}

pub fn add_point() {
  var next = copy @shown_curve
  index = next.add(next.roomiest_point()) else return say_curve_is_full()
  settle_curve(next, index)
}

pub fn remove_selected() {
  var next = copy @shown_curve
  if not next.can_remove() { return }
  next.remove(@selected)
  settle_curve(next, max(@selected, 1) - 1)
}

fn say_curve_is_full() {
  toasts.show("A curve holds {max_points} points. Remove one to make room.")
}
