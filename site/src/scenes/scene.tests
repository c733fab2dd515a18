import ../rules/color { Channel }
import ../rules/fixtures { color_in }

fn mean(scene: Scene, channel: Channel) -> Int {
  painted = photograph(scene, 60)
  painted.planes.get(channel).sum(level => Int(level)) / painted.pixel_count()
}

test "a dull scene has no black and no white" {
  painted = photograph(each(Scene.lake, Scene.balloons), 60)
  expect painted.planes.get(each(Channel.all)).all(level => 15 < level < 245)
}

test "the lighthouse is underexposed" { expect mean(:lighthouse, each(Channel.all)) < 50 }

test "the snow is blue" { expect mean(:cabin, :blue) > mean(:cabin, :red) + 40 }

test "a pixel that's painted alone is the full picture's" {
  painted = photograph(:chart, full_height)
  for across in [-1.0, 0.0, 0.3, 0.777, 1.0] {
    for down in [0.0, 0.45, 0.7, 1.0, 2.0] {
      expect color_at(:chart, Place { across, down }) == color_in(painted, Place { across, down })
    }
  }
}
