// What to try on this scene, and how far that has got.
import icons { Icon }
import ../scenes/lesson
import ../scenes/repair
import ../state/darkroom
import ../state/work

pub view Brief() {
  live camera = work.chosen_scene.flaw()

  <section class="brief" aria-label="What to try">
    <p><strong>"{work.chosen_scene.title}. "</strong>{lesson.advice(work.chosen_scene)}</p>
    if repair.percent_restored(@camera, darkroom.before, darkroom.tables) is some(percent) {
      <div class="goal">
        <label tabindex="0" data-tip="How much closer this is to the scene as it really looked">
          <span id="restored">
            if not darkroom.is_painted {
              "– restored"
            } else if percent < 0 {
              "Worse than before"
            } else {
              "{percent}% restored"
            }
          </span>
          <progress
            max="100"
            value={if darkroom.is_painted { max(percent, 0) } else { 0 }}
            aria-hidden={not darkroom.is_painted}
          ></progress>
        </label>
        <button class="link" on.click={work.settle(repair.fix_for(@camera))}>
          <Icon name={icons.wand_sparkles}/>
          "Show me a fix"
        </button>
      </div>
    }
  </section>
}
