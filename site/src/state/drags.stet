// The drags that haven't been let go: a point's and the Strength slider's, which can go on at once.
// A drag is only laid over the saved work, so to call one off is just to forget it.
import ../rules/adjustment { Adjustment, CurveName }
import ../rules/drag { Drag, Spot }
import ../rules/strength { Strength }

// It holds a copy of its whole curve, and letting go saves that copy. So it has to be called off
// whenever the work changes, or the graph shows another curve.
pub data PointDrag { pointer: Int, curve_name: CurveName, drag: Drag }
pub var point: PointDrag? = none

// The slider's drag holds only a Strength, which suits any curves. So it outlasts both of those.
var slider: Strength? = none

// The browser goes on dragging a slider until it's replaced, so this is the slider's key.
pub var sliders_called_off = 0

pub live is_any_held = @point is not none or @slider is not none

pub fn laid_over(settled: Adjustment) -> Adjustment {
  eased = Adjustment { ..settled, strength: @slider else settled.strength }
  held = @point else return eased
  eased.with_curve(held.curve_name, held.drag.curve)
}

pub fn hold_point(held: PointDrag) { @point = held }

pub fn pull_point(pointer: Int, spot: Spot) {
  if edit @point is some(held) and held.pointer == pointer { held.drag.follow(spot) }
}

// Ends that pointer's drag and returns it, if it has one.
pub fn release_point(pointer: Int) -> Drag? {
  held = try @point
  if held.pointer != pointer { return none }
  @point = none
  held.drag
}

pub fn call_off_point() { @point = none }

pub fn pull_slider(strength: Strength) { @slider = strength }

// Ends the slider's drag, and returns whether it had one.
pub fn release_slider() -> Bool { @slider.take() is not none }

pub fn call_off_slider() {
  if release_slider() { @sliders_called_off += 1 }
}

pub fn call_off_both() {
  call_off_point()
  call_off_slider()
}
