part of tones

// The tones of `after` are just those that the table gives for the tones of `before`.
spec fn moves_tones(before: Histogram, table: Table, after: Histogram) -> Bool {
  every level: Level {
    (after.counts[level] > 0)
      == any tone: Level { before.counts[tone] > 0 and table.outputs[tone] == level }
  }
}

proof fn counts_each_tone(picture: Picture, channel: Channel) {
  claim every level: Level {
    (histogram.of_picture(picture).get(channel).counts[level] > 0)
      == picture.planes.get(channel).has(level)
  }
}

proof fn adjusting_moves_tones(scene: Picture, tables: Tables, channel: Channel) {
  spec before = histogram.of_picture(scene).get(channel)
  spec after = histogram.of_picture(scene.adjusted(tables)).get(channel)
  claim moves_tones(before, tables.get(channel), after)

  counts_each_tone(scene, channel)
  counts_each_tone(scene.adjusted(tables), channel)
  moves_levels(
    scene.planes.get(channel),
    tables.get(channel),
    scene.adjusted(tables).planes.get(channel),
  )
}

proof fn moves_levels(was: [Level], table: Table, now: [Level]) {
  require now.size == was.size
    and every index in 0..was.size { now[index] == table.outputs[was[index]] }
  claim every level: Level {
    now.has(level) == any tone: Level { was.has(tone) and table.outputs[tone] == level }
  }
}

spec fn kept(scene: Histogram, table: Table) -> [Level] {
  claim every tone: Level {
    result.has(tone) == (scene.counts[tone] > 0 and not is_crushed(scene, table, tone))
  }

  claim result.all_distinct(tone => tone)

  scene.tones().filter(tone => not is_crushed(scene, table, tone))
}

proof fn crushed_or_kept(scene: Histogram, table: Table) {
  claim crushed(scene, table).size + kept(scene, table).size == scene.tones().size

  lost = scene.tones().filter(tone => is_crushed(scene, table, tone))
  permutation_partition(
    scene.tones(),
    tone => is_crushed(scene, table, tone),
    tone => not is_crushed(scene, table, tone),
  )
  pigeonhole(lost, tone => tone, crushed(scene, table))
  pigeonhole(crushed(scene, table), tone => tone, lost)
}

// The table pairs off the tones that aren't crushed with those that are left.
proof fn kept_are_left(before: Histogram, table: Table, after: Histogram) {
  require moves_tones(before, table, after)
  claim kept(before, table).size == after.tones().size

  outputs = kept(before, table).map(tone => table.outputs[tone])

  // Of the tones that share an output, the darkest is kept.
  prove every tone: Level {
    if before.counts[tone] > 0 { outputs.has(table.outputs[tone]) }
  }

  pigeonhole(after.tones(), level => level, outputs)
  pigeonhole(kept(before, table), tone => table.outputs[tone], after.tones())
}
