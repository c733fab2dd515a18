// The tones that a table crushes together or skips over, in one channel of a scene.
import ./adjustment { Table, Tables }
import ./color { Channel, Level, all_levels }
import ./histogram { Histogram }
import ./picture { Picture }

part proofs/tones

// The scene's tones that come out the same as a darker one, and can't be told from it any more.
pub fn crushed(scene: Histogram, table: Table) -> List<Level> {
  claim every tone: Level { result.has(tone) == is_crushed(scene, table, tone) }
  claim result.all_distinct(tone => tone)
  claim never panics
  claim if changes_nothing(table) { result.is_empty() }

  tones = scene.tones()
  tones.filter(
    tone => tones.any(other => other < tone and table.outputs[other] == table.outputs[tone])
  )
}

// The output levels that are left empty where two neighboring tones have been pulled apart. A gap
// that the scene already had doesn't count.
pub fn skipped(scene: Histogram, table: Table) -> List<Level> {
  claim every level: Level { result.has(level) == is_skipped(scene, table, level) }
  claim result.all_distinct(level => level)
  claim never panics
  claim if changes_nothing(table) { result.is_empty() }

  tones = scene.tones()
  proof color.lists_each_level_once()
  all_levels.filter(level => {
    tones.all(tone => table.outputs[tone] != level)
      and tones.any(
        tone => tone > 0
          and scene.has(tone - 1)
          and is_between(level, table.outputs[tone - 1], table.outputs[tone])
      )
  })
}

fn is_between(level: Level, a: Level, b: Level) -> Bool { min(a, b) < level < max(a, b) }

spec fn is_crushed(scene: Histogram, table: Table, tone: Level) -> Bool {
  scene.counts[tone] > 0 and any darker: Level {
    darker < tone and scene.counts[darker] > 0 and table.outputs[darker] == table.outputs[tone]
  }
}

spec fn is_skipped(scene: Histogram, table: Table, level: Level) -> Bool {
  is_empty = every tone: Level { scene.counts[tone] == 0 or table.outputs[tone] != level }
  is_empty and any tone: Level {
    tone > 0
      and scene.counts[tone - 1] > 0
      and scene.counts[tone] > 0
      and (table.outputs[tone - 1] < level < table.outputs[tone]
        or table.outputs[tone] < level < table.outputs[tone - 1])
  }
}

spec fn changes_nothing(table: Table) -> Bool {
  every level: Level { table.outputs[level] == level }
}

// No tone goes missing uncounted, and none is counted twice. Those that are crushed and those that
// the adjusted picture has left add up to those that the scene had.
pub proof fn accounts_for_every_tone(scene: Picture, tables: Tables, channel: Channel) {
  spec before = histogram.of_picture(scene).get(channel)
  spec after = histogram.of_picture(scene.adjusted(tables)).get(channel)
  claim crushed(before, tables.get(channel)).size + after.tones().size == before.tones().size

  adjusting_moves_tones(scene, tables, channel)
  crushed_or_kept(before, tables.get(channel))
  kept_are_left(before, tables.get(channel), after)
}

// No pixel of the adjusted picture has a level that's called skipped.
pub proof fn skipped_levels_are_empty(
  scene: Picture,
  tables: Tables,
  channel: Channel,
  level: Level,
) {
  require skipped(histogram.of_picture(scene).get(channel), tables.get(channel)).has(level)
  claim not scene.adjusted(tables).planes.get(channel).has(level)

  adjusting_moves_tones(scene, tables, channel)
  counts_each_tone(scene.adjusted(tables), channel)
}
