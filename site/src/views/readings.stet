// Each sample's levels, before and after the curves.
import icons { Icon }
import ../rules/adjustment { look_up }
import ../rules/color { Color, is_neutral }
import ../state/darkroom
import ../state/picking
import ../state/work
import ./levels { Levels }

pub view Readings() {
  live held = work.shown.samples

  // The keys go on from the sample that takes its place.
  fn remove(index: Size) {
    picking.remove_sample(index)
    if index < @held.all.size { Window.focus("remove-{index}") }
  }

  // This takes the focus when the last button is removed.
  <section class="readings" aria-label="Samples" tabindex="-1">
    if @held.all.is_empty() {
      <p>"Each spot that you pick is listed here, with its levels before and after your curves."</p>
    } else {
      <ol>
        // No two samples have the same color. With a key of its own, the row that moves under the
        // pointer isn't given the rest of a double click.
        for index, sample in @held.all key sample.color {
          <Reading
            index={index}
            name={@held.name(index)}
            original={sample.color}
            on.remove={remove(index)}
          />
        }
      </ol>
    }
  </section>
}

view Reading(index: Size, name: Str, original: Color, on.remove) {
  live adjusted = look_up(darkroom.tables, original)

  <li class.is-tinted={not is_neutral(@adjusted)}>
    <strong>{name}</strong>
    <span class="levels"><Levels shown={original}/></span>
    <span class="levels">"→"<Levels shown={@adjusted}/></span>
    <small>
      if is_neutral(@adjusted) { "Neutral" } else { "Not neutral" }
    </small>
    <button
      id="remove-{index}"
      class="ghost icon"
      aria-label="Remove {name}"
      on.click={on.remove()}
    >
      <Icon name={icons.x}/>
    </button>
  </li>
}
