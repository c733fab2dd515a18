// Since it's known how a scene was spoiled, it's known how to mend it, and how close a try has
// come.
import ../rules/adjustment { Adjustment, Tables }
import ../rules/color { ByChannel, Channel, Level, all_levels, black, nearest_level, white }
import ../rules/curve { Curve, Point }
import ../rules/histogram { Histogram }
import ./flaw { Flaw, Response }

// The share of the original's error that the tables take out, as a percentage. It's negative if
// they make it worse, and none if there was no error.
pub fn percent_restored(camera: Flaw, scene: ByChannel<Histogram>, tables: Tables) -> Int? {
  at_first = total_error(camera, scene, Adjustment {}.tables())
  if at_first == 0 { return none }
  100 * (at_first - total_error(camera, scene, tables)) / at_first
}

fn total_error(camera: Flaw, scene: ByChannel<Histogram>, tables: Tables) -> Int {
  var total = 0
  for channel in Channel.all {
    for level in all_levels {
      miss = Int(tables.get(channel).outputs[level]) - real_level(camera.get(channel), level)
      total += miss.abs() * scene.get(channel).counts[level]
    }
  }

  total
}

fn real_level(response: Response, recorded: Level) -> Level {
  share = (F64(recorded) - F64(response.low)) / F64(response.high - response.low)
  nearest_level(255.0 * share.clamp(0.0, 1.0).pow(1.0 / response.gamma))
}

// A flaw that all the channels share is mended on the master, as a person would.
pub fn fix_for(camera: Flaw) -> Adjustment {
  if camera.red == camera.green == camera.blue { return Adjustment { master: undoing(camera.red) } }
  Adjustment { red: undoing(camera.red), green: undoing(camera.green), blue: undoing(camera.blue) }
}

// The ends stop a level outside the scene's tones, so as not to clip them.
fn undoing(response: Response) -> Curve {
  start = Point(max(response.low, 1) - 1, black)
  end = Point(min(response.high, 254) + 1, white)
  var mending = Curve.through([start, end])
  if response.gamma == 1.0 { return mending }

  // An input that has a point already needs no other.
  for light in [F32(0.2), 0.55] {
    recorded = response.record(light)
    _ = mending.add(Point(recorded, real_level(response, recorded))) catch _ {}
  }

  // A curve that arrives gently would round the level before its end up to white, so it stops
  // short.
  if mending.output(end.input - 1) == white {
    mending.move(mending.points.size - 1, Point(end.input, white - 1))
  }

  mending
}
