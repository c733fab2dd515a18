// All the work that visits every pixel whenever a curve moves. It's one call so that it can run as
// Wasm, which keeps a drag smooth.
import ./adjustment { Tables }
import ./color { ByChannel, Channel }
import ./damage { Damage, Marks, has_damage }
import ./histogram { Histogram }
import ./picture { Picture }

// `damaged` has a count of pixels for each kind of Damage. The tables come first so that the page
// can tell one Print from the next without comparing their pixels.
pub data Print {
  tables: Tables,
  adjusted: Picture,
  histograms: ByChannel<Histogram>,
  marks: Marks,
  damaged: List<Int>,
}

export fn print_of(scene: Picture, tables: Tables) -> Print {
  claim never panics
  claim terminates
  claim result.tables == tables and result.adjusted == scene.adjusted(tables)
  claim result.histograms == histogram.of_picture(result.adjusted)
  claim result.marks == damage.mark(scene, tables, result.adjusted)

  // Each total is the number of pixels that have that damage.
  claim result.damaged.size == Damage.all.size
  claim every kind: Damage {
    result.damaged[Int(kind)]
      == range_list(0, scene.pixel_count()).count(index => has_damage(scene, tables, kind, index))
  }

  // No adjustment makes a histogram gain or lose a pixel.
  claim every channel: Channel {
    result.histograms.get(channel).counts.sum() == scene.pixel_count()
  }

  adjusted = scene.adjusted(tables)
  marks = damage.mark(scene, tables, adjusted)
  damaged = Damage.all.map(kind => marks.count(kind))
  Print { tables, histograms: histogram.of_picture(adjusted), adjusted, marks, damaged }
}

// A total reads 0 only if no pixel at all has that damage, and never passes the number of pixels.
pub proof fn reports_any_damage(scene: Picture, tables: Tables, kind: Damage, index: Size) {
  require index < scene.pixel_count() and has_damage(scene, tables, kind, index)
  claim 0 < print_of(scene, tables).damaged[Int(kind)] <= scene.pixel_count()

  prove range_list(0, scene.pixel_count())[index] == index
}

// If the picture comes out as it went in, all four totals are 0, whatever the tables would do to
// levels that it doesn't have.
pub proof fn unchanged_picture_costs_nothing(scene: Picture, tables: Tables, kind: Damage) {
  require scene.adjusted(tables) == scene
  claim print_of(scene, tables).damaged[Int(kind)] == 0

  prove every index in 0..scene.pixel_count() { not has_damage(scene, tables, kind, index) } by {
    damage.spares_distinct_tones(scene, tables, index)
  }
}
