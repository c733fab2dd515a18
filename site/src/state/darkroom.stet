// The chosen scene's picture, and all that follows from putting it through the curves.
import worker
import ../rules/develop { print_of }
import ../rules/histogram
import ../rules/picture { Picture }
import ../scenes/scene { Scene, full_height, photograph }
import ./work

const preview_height = 120

pub live previews = Scene.all.map(each_scene => photograph(each_scene, preview_height))
var finished = Map<Scene, Picture>()

// A scene takes a moment to paint, and its preview stands in until then.
task paint_chosen_scene {
  restart on work.chosen_scene

  chosen = work.chosen_scene
  if @finished.has(chosen) { return }
  painted = await worker.run(() => photograph(chosen, full_height))
  @finished[chosen] = painted else photograph(chosen, full_height)
}

// Until this is true, all that's below comes from the preview. Draw it, but show no number from it.
pub live is_painted = @finished.has(work.chosen_scene)

pub live original: Picture = @finished.get(work.chosen_scene) else @previews[Int(work.chosen_scene)]

pub live tables = work.shown.tables()
pub live before = histogram.of_picture(@original)
pub live print = print_of(@original, @tables)
