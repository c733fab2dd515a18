// The scenes to choose from.
import ../scenes/scene { Scene }
import ../state/darkroom
import ../state/editing
import ../state/work
import ./bitmap { Bitmap }

pub view SceneStrip() {
  <nav aria-label="Scenes">
    for choice in Scene.all {
      <button
        class="plain"
        aria-label={choice.title}
        aria-pressed={choice == work.chosen_scene}
        on.click={editing.choose_scene(choice)}
      >
        <Bitmap
          id="preview-{choice.name}"
          class="preview"
          shown={:plain(darkroom.previews[Int(choice)])}
        />
        <strong>{choice.title}</strong>
        <small>{choice.problem}</small>
      </button>
    }
  </nav>
}
