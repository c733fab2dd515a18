// The tones that a table crushes together or skips over, in one channel of a scene.
import ./adjustment { Table }
import ./color { Level, all_levels }
import ./histogram { Histogram }

// The scene's tones that come out the same as a darker one, and can't be told from it any more.
pub fn crushed(scene: Histogram, table: Table) -> List<Level> {
  claim if changes_nothing(table) { result.is_empty() }

  tones = all_levels.filter(level => scene.has(level))
  tones.filter(
    tone => tones.any(other => other < tone and table.outputs[other] == table.outputs[tone])
  )
}

// The output levels that are left empty where two neighboring tones have been pulled apart. A gap
// that the scene already had doesn't count.
pub fn skipped(scene: Histogram, table: Table) -> List<Level> {
  claim if changes_nothing(table) { result.is_empty() }

  tones = all_levels.filter(level => scene.has(level))
  all_levels.filter(level => {
    tones.all(tone => table.outputs[tone] != level)
      and tones.any(
        tone => tone > 0
          and scene.has(tone - 1)
          and is_between(level, table.outputs[tone - 1], table.outputs[tone])
      )
  })
}

fn is_between(level: Level, a: Level, b: Level) -> Bool { min(a, b) < level < max(a, b) }

spec fn changes_nothing(table: Table) -> Bool {
  every level: Level { table.outputs[level] == level }
}
