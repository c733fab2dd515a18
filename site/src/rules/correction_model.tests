// Picks, removals and hand edits, against a plain model that follows README.md word for word.
import random
import ./adjustment { Adjustment, CurveName, look_up }
import ./color { Channel, is_neutral }
import ./correction { with_sample, without_sample }
import ./curve { Curve, Point }
import ./fixtures { sample }
import ./presets { Preset }
import ./samples { Kind, Sample }

type Pair = (Int, Int)

// Each color and the curves are lists of red, green and blue.
data Model {
  black: List<Int>? = none,
  grays: List<List<Int>> = [],
  white: List<Int>? = none,
  curves: List<List<Pair>> = List.filled(3, [(0, 0), (255, 255)]),
  strength: Int = 100,
}

fn Model.colors(self) -> List<List<Int>> {
  var all = copy @grays
  if @black is some(color) { all.insert(0, color) }
  if @white is some(color) { all.push(color) }
  all
}

fn Model.after_pick(self, kind: Kind, color: List<Int>) -> Model? {
  var next = copy self
  match kind {
    :black => next.black = color
    :gray => next.grays = (@grays + [color]).sorted()
    :white => next.white = color
  }

  if next.grays.size > 4 { return none }
  if (kind != :black and color.has(0)) or (kind != :white and color.has(255)) { return none }
  all = next.colors()
  for at in 1..all.size {
    if [0, 1, 2].any(channel => all[at - 1][channel] >= all[at][channel]) { return none }
  }

  next.rebuild()
  next
}

fn Model.remove(edit self, index: Size) {
  if index == 0 and @black is not none {
    @black = none
    for edit points in @curves { points[0] = (0, 0) }
  } else if index + 1 == @colors().size and @white is not none {
    @white = none
    for edit points in @curves { points[points.size - 1] = (255, 255) }
  } else {
    _ = @grays.remove(if @black is none { index } else { index - 1 })
  }

  @rebuild()
}

fn Model.rebuild(edit self) {
  @set_ends()
  @add_grays()
  if @curves.all(rises) { return }
  @curves = Model {}.curves
  @set_ends()
  @add_grays()
}

fn Model.set_ends(edit self) {
  for channel in 0..3 {
    var start = @curves[channel][0], end = @curves[channel][@curves[channel].size - 1]
    if @black is some(color) { start = (color[channel], 0) }
    if @white is some(color) { end = (color[channel], 255) }
    if @white is none and @black is not none and not rises([start, end]) { end = (255, 255) }
    if @black is none and @white is not none and not rises([start, end]) { start = (0, 0) }
    @curves[channel] = [start, end]
  }
}

fn Model.add_grays(edit self) {
  targets = @grays.map(color => @matching(color))
  for channel in 0..3 {
    var points = copy @curves[channel]
    for at, color in @grays {
      pin = (color[channel], targets[at])
      last = points.size - 1
      if @black is none and not rises([points[0], pin]) { points[0] = (0, 0) }
      if @white is none and not rises([pin, points[last]]) { points[last] = (255, 255) }
      points.insert(last, pin)
    }

    @curves[channel] = points
  }
}

fn Model.matching(self, color: [Int]) -> Int {
  var thousandths = 0
  for channel, weight in [299, 587, 114] {
    (start, end) = (@curves[channel][0], @curves[channel][1])
    climb = (end.1 - start.1) * (color[channel].clamp(start.0, end.0) - start.0)
    rounded = (F64(climb) / F64(end.0 - start.0)).round().to_int_clamped(-255, 255)
    thousandths += weight * (start.1 + rounded)
  }

  ((thousandths + 500) / 1000).clamp(1, 254)
}

// What a sample comes to at 100 is the same in all three channels.
fn Model.keep_neutral(edit self, master: Curve) {
  for color in @colors() {
    (_, target) = @curves[0].first_where(point => point.0 == color[0]) else panic("it has a point")
    shown = color.map(level => {
      way = F64((Int(master.output(u8(target))) - level) * @strength) / 100.0
      F64(level) + if way < 0.0 { (way + 0.5).floor() } else { (way - 0.5).ceil() }
    })

    if shown.any(level => level != shown[0]) { @strength = 100 }
  }
}

fn rises(points: [Pair]) -> Bool {
  for at in 1..points.size {
    if points[at - 1].0 >= points[at].0 or points[at - 1].1 >= points[at].1 { return false }
  }

  true
}

fn pairs(curves: Adjustment) -> List<List<Pair>> {
  [curves.red, curves.green, curves.blue].map(
    own => own.points.map(point => (Int(point.input), Int(point.output)))
  )
}

fn levels(picked: Sample) -> List<Int> {
  Channel.all.map(channel => Int(picked.color.get(channel)))
}

// Colors that are drawn a channel at a time nearly always clash, so these are tinted grays.
fn any_sample(edit dice: random.Rng) -> Sample {
  level = dice.below(276) - 10
  tinted = [0, 1, 2].map(_ => u8((level + dice.below(41) - 20).clamp(0, 255)))
  sample([Kind.black, :gray, :gray, :gray, :white][dice.below(5)], tinted[0], tinted[1], tinted[2])
}

fn any_curve(edit dice: random.Rng) -> Curve {
  if dice.below(3) == 0 { return Preset.all[dice.below(Preset.all.size)].curve() }
  var drawn = Curve()
  for at in 0..2 {
    drawn.move(at, Point(u8(dice.below(256)), u8(dice.below(256))))
  }

  if dice.below(2) == 0 {
    _ = drawn.add(Point(u8(dice.below(256)), u8(dice.below(256)))) catch _ {}
  }

  drawn
}

test "picks, removals and hand edits agree with the model, and leave the samples neutral" {
  set_time_limit(120s)
  var dice = random.new(each(0..40))
  has_hand_edits = each(false, true)
  var real = Adjustment {}, model = Model {}
  for _ in 0..80 {
    (count, master, move) = (real.samples.all.size, real.master, dice.below(10))
    if move < 3 and has_hand_edits {
      real = real.with_curve(CurveName.all[dice.below(4)], any_curve(edit dice))
      model.curves = pairs(real)
      real.strength = [dice.below(101), 97, 99][move]
      model.strength = real.strength
      continue
    }

    if move >= 8 and count > 0 {
      index = dice.below(count)
      real = without_sample(real, index)
      model.remove(index)
    } else {
      picked = any_sample(edit dice)
      model = model.after_pick(picked.kind, levels(picked)) else {
        expect with_sample(real, picked) fails _
        continue
      }

      real = with_sample(real, picked)
    }

    model.keep_neutral(master)
    expect real.strength == model.strength
    expect pairs(real) == model.curves and real.samples.all.map(levels) == model.colors()
    expect real.master == master and model.curves.all(rises)
    tables = real.tables()
    expect real.samples.all.all(held => is_neutral(look_up(tables, held.color)))

    if not has_hand_edits {
      var afresh = Adjustment {}
      for held in reverse real.samples.all { afresh = with_sample(afresh, held) }
      expect afresh == real
    }
  }
}
