// How the photo is being looked at, and where the pointer is on it.
import ../rules/color { Color }
import ../rules/damage { Damage }
import ../rules/picture { Place }
import ../scenes/scene
import ./work

pub table Comparison | label: Str {
  before             | "Before"
  split              | "Split"
  after              | "After"
}

pub var comparison = Comparison.after
pub var overlays: List<Damage> = [:shadows, :highlights, :crushed_detail]
pub var pointed: Place? = none

// The original color under the pointer, in the full-size picture.
pub live pointed_color: Color? = @pointed.map(place => scene.color_at(work.chosen_scene, place))

// An edit would seem to do nothing while only the original was showing.
task show_each_edit {
  restart on work.shown

  if @comparison == :before { @comparison = :after }
}

pub fn compare(next: Comparison) { @comparison = next }

pub fn point_at(place: Place?) { @pointed = place }

pub fn show_overlay(kind: Damage, is_on: Bool) {
  @overlays.retain(other => other != kind)
  if is_on { @overlays.push(kind) }
}
