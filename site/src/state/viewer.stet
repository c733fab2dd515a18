// How the photo is being looked at, and what the pointer is doing on it.
import widgets/toasts
import ../rules/color { Color, is_neutral }
import ../rules/correction
import ../rules/damage { Damage }
import ../rules/picture { Place }
import ../rules/samples { Kind, Refusal, Sample, max_grays }
import ../scenes/scene
import ./editing

pub table Comparison | label: Str {
  before             | "Before"
  split              | "Split"
  after              | "After"
}

pub var comparison = Comparison.after
pub var overlays: List<Damage> = [:shadows, :highlights, :crushed]
pub var is_picking = false
pub var pointed: Place? = none

// The original color under the pointer, in the full-size picture.
pub live pointed_color: Color? = @pointed.map(place => scene.color_at(editing.chosen_scene, place))

// An edit would seem to do nothing while only the original was showing.
task show_each_edit {
  restart on editing.shown

  if @comparison == :before { @comparison = :after }
}

pub fn compare(next: Comparison) { @comparison = next }

pub fn point_at(place: Place?) { @pointed = place }

pub fn show_overlay(kind: Damage, is_on: Bool) {
  @overlays.retain(other => other != kind)
  if is_on { @overlays.push(kind) }
}

pub fn set_picking(is_on: Bool) {
  @is_picking = is_on

  // A spot that a finger or the keys left would hide the picker's instructions.
  if is_on { @pointed = none }
}

pub fn pick_gray(place: Place) {
  if not @is_picking { return }

  // The picture that's showing may still be the preview, whose pixels differ.
  sample = scene.sample_at(editing.chosen_scene, :gray, place)
  fixed = correction.with_sample(editing.shown, sample) catch reason {
    return toasts.show(why_refused(sample, reason))
  }

  @is_picking = false
  editing.settle(fixed)
  toasts.show(what_was_done(sample))
}

fn what_was_done(sample: Sample) -> Text {
  if is_neutral(sample.color) {
    "That spot was already gray in the original. Each color curve now has a point to keep it so."
  } else {
    "That spot was {levels_of(sample.color)}. A point on each color curve now makes it gray."
  }
}

fn why_refused(sample: Sample, reason: Refusal) -> Text {
  held = editing.shown.samples
  match reason {
    :fifth_gray => "A scene holds {max_grays} grays. Remove one to make room."
    :clipped => "That spot was already clipped, so its real color is unknown. Try a midtone."
    :clash(index) => "That spot ({levels_of(sample.color)}) clashes with {held.name(index)} "
      + "({levels_of(held.all[index].color)}). It must be {needed(sample.kind, held.all[index].kind)}."
  }
}

table needed(picked: Kind, other: Kind) -> Str {
  :gray  | :gray  => "darker in all three channels, or brighter in all three"
  :black | _      => "darker in all three channels"
  _      | :white => "darker in all three channels"
  _      | _      => "brighter in all three channels"
}

fn levels_of(shown: Color) -> Text { "{shown.red}, {shown.green}, {shown.blue}" }
