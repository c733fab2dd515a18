// The curve editor: a tab for each curve, its graph, and the selected point's numbers.
import browser
import icons { Icon }
import notices
import widgets/tabs
import ../rules/adjustment { CurveName }
import ../rules/color { Level }
import ../rules/curve { Curve, Point }
import ../rules/presets { Preset }
import ../state/editing
import ../state/keys
import ../state/work
import ./curve_graph { CurveGraph, focus_selected }

pub view CurvePanel() {
  <section class="curve-panel ink-{editing.curve_name.name}" aria-label="Curves">
    <tabs.Tabs
      id="curves"
      aria-label="Curve"
      items={CurveName.all}
      selected={editing.curve_name}
      on.select={editing.choose_curve(value)}
    >
      view label(name) {
        <span class="dot ink-{name.name}" class.bent={work.shown.curve(name) != Curve()}></span>
        {name.label}
      }
    </tabs.Tabs>
    <tabs.Panel id="curves" class="editor">
      <CurveGraph/>
      <PointControls point={editing.selected_point}/>
      <div class="presets" role="group" aria-label="Shapes for this curve">
        for preset in Preset.all {
          <button
            class="small"
            aria-pressed={editing.shown_curve == preset.curve()}
            on.click={editing.replace_curve(preset.curve())}
          >
            {preset.label}
          </button>
        }
      </div>
    </tabs.Panel>
  </section>
}

view PointControls(point: Point) {
  fn add_point() {
    editing.add_point()
    focus_selected()
  }

  <div class="point-controls">
    <LevelField id="input" label="Input" level={point.input} on.enter={editing.set_input(value)}/>
    <LevelField
      id="output"
      label="Output"
      level={point.output}
      on.enter={editing.set_output(value)}
    />
    <button
      class="ghost icon small end"
      aria-label="Add a point"
      data-tip="Add a point"
      on.click={add_point()}
    >
      <Icon name={icons.plus}/>
    </button>
    <button
      class="ghost icon small"
      aria-label="Remove the point"
      data-tip="Remove the point"
      disabled={not editing.shown_curve.can_remove()}
      on.click={editing.remove_selected()}
    >
      <Icon name={icons.trash_2}/>
    </button>
  </div>
}

view LevelField(id: HtmlName, label: Str, level: Level, on.enter: Level) {
  var is_typing = false

  // The browser remembers an edit until its field is replaced, so this is the field's key.
  var edits_called_off = 0

  // Typing that's unentered, or was turned down, keeps Undo and Redo from the page.
  fn press(event: KeyEvent) {
    if event.key == "Enter" { @is_typing = false }
    field = browser.event_of(event.handle)?.target?.as<HTMLInputElement>() else return
    if not @is_typing and field.validity.valid { return }
    shortcut = keys.shortcut_of(event) else return
    event.stop_propagation()
    if shortcut == :undo { call_off_edit() }
  }

  fn call_off_edit() {
    @is_typing = false
    @edits_called_off += 1
    Window.focus(id)
    Window.place_caret(id, "{level}")

    // The notice that its text isn't valid would outlast the field.
    for notice in notices.all.filter(it => it.text.starts_with(label)) { notice.choose(:dismiss) }
  }

  <label on.input={@is_typing = true} on.focusout={@is_typing = false} on.keydown={press(event)}>
    {label}
    <input
      id={id}
      key={@edits_called_off}
      inputmode="numeric"
      value={level}
      on.change={on.enter(value)}
    />
  </label>
}
