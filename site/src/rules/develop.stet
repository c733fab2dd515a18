// All the work that visits every pixel whenever a curve moves. It's one call so that it can run as
// Wasm, which keeps a drag smooth.
import ./adjustment { Tables }
import ./color { ByChannel, Channel }
import ./damage { Damage, Marks }
import ./histogram { Histogram }
import ./picture { Picture }

// `damaged` has a count of pixels for each kind of Damage. The tables come first so that the page
// can tell one Print from the next without comparing their pixels.
pub data Print {
  tables: Tables,
  adjusted: Picture,
  histograms: ByChannel<Histogram>,
  marks: Marks,
  damaged: List<Int>,
}

export fn print_of(scene: Picture, tables: Tables) -> Print {
  claim never panics
  claim terminates
  claim result.adjusted == scene.adjusted(tables)
  claim result.histograms == histogram.of_picture(result.adjusted)
  claim result.marks == damage.mark(scene, tables, result.adjusted)

  // No adjustment makes a histogram gain or lose a pixel.
  claim every channel: Channel {
    result.histograms.get(channel).counts.sum() == scene.pixel_count()
  }

  adjusted = scene.adjusted(tables)
  marks = damage.mark(scene, tables, adjusted)
  damaged = Damage.all.map(kind => marks.count(kind))
  Print { tables, histograms: histogram.of_picture(adjusted), adjusted, marks, damaged }
}
