// The tones that a table crushes together or skips over, in one channel of a scene.
import ./adjustment { Table }
import ./color { Level, all_levels }
import ./histogram { Histogram }

// The scene's tones that come out the same as a darker one, and can't be told from it any more.
pub fn crushed(scene: Histogram, table: Table) -> List<Level> {
  claim every tone: Level { result.has(tone) == is_crushed(scene, table, tone) }
  claim result.all_distinct(tone => tone)
  claim never panics
  claim if changes_nothing(table) { result.is_empty() }

  tones = scene.tones()
  tones.filter(
    tone => tones.any(other => other < tone and table.outputs[other] == table.outputs[tone])
  )
}

// The output levels that are left empty where two neighboring tones have been pulled apart. A gap
// that the scene already had doesn't count.
pub fn skipped(scene: Histogram, table: Table) -> List<Level> {
  claim every level: Level { result.has(level) == is_skipped(scene, table, level) }
  claim result.all_distinct(level => level)
  claim never panics
  claim if changes_nothing(table) { result.is_empty() }

  tones = scene.tones()
  proof color.lists_each_level_once()
  all_levels.filter(level => {
    tones.all(tone => table.outputs[tone] != level)
      and tones.any(
        tone => tone > 0
          and scene.has(tone - 1)
          and is_between(level, table.outputs[tone - 1], table.outputs[tone])
      )
  })
}

fn is_between(level: Level, a: Level, b: Level) -> Bool { min(a, b) < level < max(a, b) }

spec fn is_crushed(scene: Histogram, table: Table, tone: Level) -> Bool {
  scene.counts[tone] > 0 and any darker: Level {
    darker < tone and scene.counts[darker] > 0 and table.outputs[darker] == table.outputs[tone]
  }
}

spec fn is_skipped(scene: Histogram, table: Table, level: Level) -> Bool {
  is_empty = every tone: Level { scene.counts[tone] == 0 or table.outputs[tone] != level }
  is_empty and any tone: Level {
    tone > 0
      and scene.counts[tone - 1] > 0
      and scene.counts[tone] > 0
      and (table.outputs[tone - 1] < level < table.outputs[tone]
        or table.outputs[tone] < level < table.outputs[tone - 1])
  }
}

spec fn changes_nothing(table: Table) -> Bool {
  every level: Level { table.outputs[level] == level }
}
