// The curve editor: a tab for each curve, its graph, and the selected point's numbers.
import icons { Icon }
import widgets/tabs
import ../rules/adjustment { CurveName }
import ../rules/curve { Curve, Point }
import ../rules/presets { Preset }
import ../state/editing
import ./curve_graph { CurveGraph, focus_selected }

pub view CurvePanel() {
  <section class="curve-panel ink-{editing.curve_name.name}" aria-label="Curves">
    <tabs.Tabs
      id="curves"
      aria-label="Curve"
      items={CurveName.all}
      selected={editing.curve_name}
      on.select={editing.choose_curve(value)}
    >
      view label(name) {
        <span class="dot ink-{name.name}" class.bent={editing.shown.curve(name) != Curve()}></span>
        {name.label}
      }
    </tabs.Tabs>
    <tabs.Panel id="curves" class="editor">
      <CurveGraph/>
      <PointControls point={editing.selected_point}/>
      <div class="presets" role="group" aria-label="Shapes for this curve">
        for preset in Preset.all {
          <button
            class="small"
            aria-pressed={editing.shown_curve == preset.curve()}
            on.click={editing.replace_curve(preset.curve())}
          >
            {preset.label}
          </button>
        }
      </div>
    </tabs.Panel>
  </section>
}

view PointControls(point: Point) {
  fn add_point() {
    editing.add_point()
    focus_selected()
  }

  <div class="point-controls">
    <label>
      "Input"
      <input inputmode="numeric" value={point.input} on.change={editing.set_input(value)}/>
    </label>
    <label>
      "Output"
      <input inputmode="numeric" value={point.output} on.change={editing.set_output(value)}/>
    </label>
    <button
      class="ghost icon small end"
      aria-label="Add a point"
      data-tip="Add a point"
      on.click={add_point()}
    >
      <Icon name={icons.plus}/>
    </button>
    <button
      class="ghost icon small"
      aria-label="Remove the point"
      data-tip="Remove the point"
      disabled={not editing.shown_curve.can_remove()}
      on.click={editing.remove_selected()}
    >
      <Icon name={icons.trash_2}/>
    </button>
  </div>
}
