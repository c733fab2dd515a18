// The graph whose points are pulled. Its coordinates are levels, with the output turned upside
// down.
import browser
import ../rules/adjustment { CurveName, curve_of }
import ../rules/color { Channel, Color, all_levels, white }
import ../rules/curve { Curve, Point }
import ../rules/drag { Spot }
import ../rules/histogram
import ../state/darkroom
import ../state/drags
import ../state/editing
import ../state/history
import ../state/keys
import ../state/viewer
import ../state/work
import ./skyline { skyline }

// The margins hold the two ramps, and the halves of points that are at an edge.
const left = -20.0
const top = -8.0
const side = 283.0

// How near to a point a press has to be, in the screen's pixels.
const mouse_reach = 14.0
const finger_reach = 26.0

pub view CurveGraph() {
  live arriving = histogram.arriving_at(editing.curve_name, work.shown, darkroom.before)

  <svg
    class="graph"
    viewBox="{left} {top} {side} {side}"
    role="group"
    aria-label="{editing.curve_name.label} curve"
    on.pointerdown={await press(event)}
    on.pointermove={drags.pull_point(event.id, spot_of(event))}
    on.pointerup={release(event)}
    on.pointercancel={_ = drags.release_point(event.id)}
  >
    <Paper/>
    <path
      class="arriving"
      transform="translate(-0.5 255)"
      d={skyline(@arriving, @arriving.max() else 0, 170.0)}
    />
    for name in CurveName.all {
      other = work.shown.curve(name)
      if name != editing.curve_name and other != Curve() {
        <polyline class="other-curve ink-{name.name}" points={line_of(other)}/>
      }
    }
    <polyline class="curve" points={line_of(editing.shown_curve)}/>
    if viewer.pointed_color is some(original) { <Probes original={original}/> }
    for index, point in editing.shown_curve.points key index {
      <Handle index={index} point={point}/>
    }
  </svg>
}

view Paper() {
  <defs>
    <linearGradient id="ramp">
      <stop offset="0" stop-color="black"/>
      <stop offset="1" stop-color="currentColor"/>
    </linearGradient>
  </defs>
  <rect class="paper" width="255" height="255"/>
  <path class="grid" d="M64 0V255M128 0V255M191 0V255M0 64H255M0 127H255M0 191H255M0 255L255 0"/>
  <rect y="263" width="255" height="11" rx="2" fill="url(#ramp)"/>
  <text x="4" y="271.3">"Input"</text>
  <g transform="translate(-19 255) rotate(-90)">
    <rect width="255" height="11" rx="2" fill="url(#ramp)"/>
    <text x="4" y="8.3">"Output"</text>
  </g>
}

// Shows where a pixel meets the curve. All three of its channels meet the master, each after its
// own curve.
view Probes(original: Color) {
  for channel in Channel.all {
    own = curve_of(channel)
    is_master = editing.curve_name == :master
    if not is_master and editing.curve_name != own { continue }
    level = original.get(channel)
    input = if is_master { work.shown.curve(own).output(level) } else { level }
    y = white - editing.shown_curve.output(input)
    <g class="probe ink-{channel.name}">
      <line x1={input} x2={input} y1="255" y2={y}/>
      <circle cx={input} cy={y} r="2.6"/>
    </g>
  }
}

view Handle(index: Size, point: Point) {
  <circle
    id="point-{index}"
    class="handle"
    class.selected={index == editing.selected}
    cx={point.input}
    cy={white - point.output}
    r="4.5"
    tabindex="0"
    role="slider"
    aria-label="Point {index + 1}"
    aria-valuemin="0"
    aria-valuemax="255"
    aria-valuenow={point.output}
    aria-valuetext="{point.input} to {point.output}"
    on.focus={editing.select(index)}
    on.keydown={steer(event, index)}
    on.keyup={if event.key.starts_with("Arrow") { history.key_up() }}
  />
}

fn line_of(drawn: Curve) -> Text {
  all_levels.map(input => "{input},{white - drawn.output(input)}").join(" ")
}

fn spot_of(event: PointerEvent) -> Spot {
  scale = side / event.width
  Spot { input: left + event.x * scale, output: F64(white) - (top + event.y * scale) }
}

fn press(event: PointerEvent) {
  if event.button != 0 { return }

  // A finger leaves the focus in a field, whose number has to reach its point before another is
  // taken. The browser takes no input during this wait, so the finger can't be lifted first.
  if document.active_element?.as<HTMLInputElement>() is some(field) {
    field.blur()
    await next_draw()
  }

  reach = if event.touch { finger_reach } else { mouse_reach }
  editing.grab(event.id, spot_of(event), reach * side / event.width)
}

fn release(event: PointerEvent) {
  editing.let_go(event.id)
  focus_selected()
}

pub fn focus_selected() { Window.focus("point-{editing.selected}") }

fn steer(event: KeyEvent, index: Size) {
  if keys.is_reserved(event) { return }
  editing.select(index)
  if keys.move_of(event) is some(move) {
    history.key_down(event)
    editing.nudge(move.right, move.up)
  } else if event.key is "Delete" | "Backspace" {
    if not event.repeat { editing.remove_selected() }
  } else {
    return
  }

  event.prevent_default()
  focus_selected()
}
