// Picking and removing samples, and what the page says about each.
import widgets/toasts
import ../rules/adjustment { Adjustment }
import ../rules/color { Color, is_neutral }
import ../rules/correction
import ../rules/picture { Place }
import ../rules/samples { Kind, Refusal, Sample, max_grays }
import ../scenes/scene
import ./drags
import ./viewer
import ./work

// The picker that's on, if any.
pub var picker: Kind? = none

pub fn choose_picker(kind: Kind?) {
  @picker = kind

  // A spot that a finger or the keys left would hide the picker's instructions.
  if kind is not none { viewer.point_at(none) }
}

pub fn pick(place: Place) {
  kind = @picker else return

  // The picture that's showing may still be the preview, whose pixels differ.
  sample = scene.sample_at(work.chosen_scene, kind, place)
  fixed = correction.with_sample(work.shown, sample) catch reason {
    return toasts.show(why_refused(sample, reason))
  }

  @picker = none
  settle_samples(fixed)
  toasts.show(what_was_done(sample))
}

pub fn remove_sample(index: Size) { settle_samples(correction.without_sample(work.shown, index)) }

fn settle_samples(next: Adjustment) {
  if next.strength != work.shown.strength {
    toasts.show("Strength is back at {next.strength}%, so that every sample comes out neutral.")
  }

  // Letting go of the slider would replace the Strength that leaves the samples neutral.
  drags.call_off_slider()
  work.settle(next)
}

fn what_was_done(sample: Sample) -> Text {
  levels = levels_of(sample.color)
  match sample.kind {
    :black => "That spot was {levels}. Each color curve now starts there, and takes it to 0."
    :white => "That spot was {levels}. Each color curve now ends there, and takes it to 255."
    :gray if is_neutral(sample.color) => "That spot was already gray in the original. Each color "
      + "curve now has a point to keep it so."
    :gray => "That spot was {levels}. A point on each color curve now makes it gray."
  }
}

fn why_refused(sample: Sample, reason: Refusal) -> Text {
  held = work.shown.samples
  match reason {
    :fifth_gray => "A scene holds {max_grays} grays. Remove one to make room."
    :clipped => why_clipped(sample.kind)
    :clash(index) => "That spot ({levels_of(sample.color)}) clashes with {held.name(index)} "
      + "({levels_of(held.all[index].color)}). It must be {needed(sample.kind, held.all[index].kind)}."
  }
}

table why_clipped(kind: Kind) -> Str {
  :black => "That spot has a channel at 255, so it can't be the black. Try a shadow."
  :gray  => "That spot was already clipped, so its real color is unknown. Try a midtone."
  :white => "That spot has a channel at 0, so it can't be the white. Try a highlight."
}

table needed(picked: Kind, other: Kind) -> Str {
  :gray  | :gray  => "darker in all three channels, or brighter in all three"
  :black | _      => "darker in all three channels"
  _      | :white => "darker in all three channels"
  _      | _      => "brighter in all three channels"
}

fn levels_of(shown: Color) -> Text { "{shown.red}, {shown.green}, {shown.blue}" }
