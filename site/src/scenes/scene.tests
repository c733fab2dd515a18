import ../rules/color { Channel }

fn mean(scene: Scene, channel: Channel) -> Int {
  painted = photograph(scene, 60)
  painted.planes.get(channel).sum(level => Int(level)) / painted.pixel_count()
}

test "a dull scene has no black and no white" {
  painted = photograph(each(Scene.lake, Scene.balloons), 60)
  expect painted.planes.get(each(Channel.all)).all(level => 15 < level < 245)
}

test "the lighthouse is underexposed" { expect mean(:lighthouse, each(Channel.all)) < 50 }

test "the snow is blue" { expect mean(:cabin, :blue) > mean(:cabin, :red) + 40 }
