// How many pixels have each kind of damage, with a switch for its overlay.
import ../rules/damage { Damage }
import ../state/darkroom
import ../state/viewer

table title_of(kind: Damage) -> Str {
  :shadows        => "Lost shadows"
  :highlights     => "Blown highlights"
  :banding        => "Banding"
  :crushed_detail => "Crushed detail"
}

table meaning_of(kind: Damage) -> Str {
  :shadows        => "A channel hit 0, or went flat at its darkest."
  :highlights     => "A channel hit 255, or went flat at its brightest."
  :banding        => "A smooth blend broke into steps."
  :crushed_detail => "Five or more tones merged into one."
}

pub view Costs() {
  <section class="costs" aria-label="What it costs">
    for kind in Damage.all { <Cost kind={kind}/> }
  </section>
}

view Cost(kind: Damage) {
  live count = darkroom.print.damaged[Int(kind)]

  <label id="cost-{kind.name}" class.is-quiet={@count == 0 or not darkroom.is_painted}>
    <span class="title">{title_of(kind)}</span>
    <input
      type="checkbox"
      role="switch"
      aria-label="Mark {title_of(kind).lower_ascii()}"
      data-tip="Mark these pixels on the photo"
      checked={viewer.overlays.has(kind)}
      on.change={viewer.show_overlay(kind, checked)}
    />
    <span class="figure">
      if darkroom.is_painted {
        <b>{percentage(@count, darkroom.original.pixel_count())}</b>
        " {@count.with_noun("pixel", "pixels")}"
      } else {
        <b>"–"</b>
        " pixels"
      }
    </span>
    <small>{meaning_of(kind)}</small>
  </label>
}

// A little is never rounded to nothing, nor nearly all to all.
fn percentage(part: Int, whole: Int) -> Text {
  if part == 0 { return "0%" }
  if part == whole { return "100%" }
  if part * 1000 < whole { return "<0.1%" }
  "{min(100.0 * F64(part) / F64(whole), 99.9).to_fixed(1)}%"
}

expect [0, 1, 1250, 9999, 10_000].map(part => percentage(part, 10_000))
  == ["0%", "<0.1%", "12.5%", "99.9%", "100%"]
