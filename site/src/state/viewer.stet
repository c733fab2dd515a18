// How the photo is being looked at. Nothing here changes the curves.
import ../rules/damage { Damage }

pub var overlays: List<Damage> = [:shadows, :highlights]

pub fn show_overlay(kind: Damage, is_on: Bool) {
  @overlays.retain(other => other != kind)
  if is_on { @overlays.push(kind) }
}
