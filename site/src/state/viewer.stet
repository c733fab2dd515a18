// How the photo is being looked at, and what the pointer is doing on it.
import widgets/toasts
import ../rules/color { Color }
import ../rules/damage { Damage }
import ../rules/gray
import ../rules/picture { Place }
import ../scenes/scene
import ./editing

pub table Comparison | label: Str {
  before             | "Before"
  split              | "Split"
  after              | "After"
}

pub var comparison = Comparison.after
pub var overlays: List<Damage> = [:shadows, :highlights, :crushed]
pub var is_picking = false
pub var pointed: Place? = none

// The original color under the pointer, in the full-size picture.
pub live pointed_color: Color? = @pointed.map(place => scene.color_at(editing.chosen_scene, place))

// An edit would seem to do nothing while only the original was showing.
task show_each_edit {
  restart on editing.shown

  if @comparison == :before { @comparison = :after }
}

pub fn compare(next: Comparison) { @comparison = next }

pub fn point_at(place: Place?) { @pointed = place }

pub fn show_overlay(kind: Damage, is_on: Bool) {
  @overlays.retain(other => other != kind)
  if is_on { @overlays.push(kind) }
}

pub fn set_picking(is_on: Bool) {
  @is_picking = is_on

  // A spot that a finger or the keys left would hide the picker's instructions.
  if is_on { @pointed = none }
}

pub fn pick_gray(place: Place) {
  if not @is_picking { return }

  // The picture that's showing may still be the preview, whose pixels differ.
  sample = scene.color_at(editing.chosen_scene, place)
  fixed = gray.corrected(editing.shown, sample) else return toasts.show(
    "That spot was already clipped, so its real color is unknown. Try a midtone."
  )

  @is_picking = false
  editing.settle(fixed)
  if sample.red == sample.green == sample.blue {
    toasts.show(
      "That spot was already gray in the original. Each color curve now has a point to keep it so."
    )
  } else {
    toasts.show("That spot was {levels_of(sample)}. A point on each color curve now makes it gray.")
  }
}

fn levels_of(shown: Color) -> Text { "{shown.red}, {shown.green}, {shown.blue}" }
