// The four curves of an adjustment and its Strength, and the three lookup tables that they come to.
import json { Json }
import ./color { ByChannel, Channel, Color, Level, by_channel, level_count }
import ./curve { Curve }
import ./samples { Samples }
import ./strength { Strength, faded, full_strength }

pub table CurveName | label: Str {
  master            | "Master"
  red               | "Red"
  green             | "Green"
  blue              | "Blue"
}

pub table curve_of(channel: Channel) -> CurveName {
  :red   => :red
  :green => :green
  :blue  => :blue
}

// The samples are here so that they're saved, undone and cleared with the curves.
pub data Adjustment {
  master: Curve = Curve(),
  red: Curve = Curve(),
  green: Curve = Curve(),
  blue: Curve = Curve(),
  samples: Samples = Samples(),
  strength: Strength = full_strength,
}

pub Adjustment is Json

pub fn Adjustment.curve(self, name: CurveName) -> edit Curve {
  match name {
    :master => @master
    :red => @red
    :green => @green
    :blue => @blue
  }
}

pub fn Adjustment.with_curve(take self, name: CurveName, replacement: Curve) -> Adjustment {
  claim result == match name {
    :master => Adjustment { ..old self, master: replacement }
    :red => Adjustment { ..old self, red: replacement }
    :green => Adjustment { ..old self, green: replacement }
    :blue => Adjustment { ..old self, blue: replacement }
  }

  edit replaced = @curve(name)
  replaced = replacement
  self
}

// A table has exactly one whole-number output for every input level.
pub data Table { outputs: List<Level> } where outputs.size == level_count

pub type Tables = ByChannel<Table>

// The master comes after a color's curve, so that it can't tint what those have made gray. Strength
// then fades the two together.
pub fn Adjustment.table(self, channel: Channel) -> Table {
  claim every input: Level {
    full = @master.output(@curve(curve_of(channel)).output(input))
    result.outputs[input] == faded(input, full, @strength)
  }

  claim never panics

  own = @curve(curve_of(channel))
  outputs = List.filled_by(level_count, input => {
    faded(u8(input), @master.output(own.output(u8(input))), @strength)
  })

  Table { outputs }
}

pub fn Adjustment.tables(self) -> Tables {
  // This names each curve, so that a mix-up in `curve_of` or `curve` can't get past it.
  claim every input: Level {
    result.red.outputs[input] == faded(input, @master.output(@red.output(input)), @strength)
      and result.green.outputs[input]
        == faded(input, @master.output(@green.output(input)), @strength)
      and result.blue.outputs[input] == faded(input, @master.output(@blue.output(input)), @strength)
  }

  claim every channel: Channel { result.get(channel) == @table(channel) }
  claim never panics

  by_channel(channel => @table(channel))
}

pub fn look_up(tables: Tables, original: Color) -> Color {
  claim result.red == tables.red.outputs[original.red]
  claim result.green == tables.green.outputs[original.green]
  claim result.blue == tables.blue.outputs[original.blue]

  by_channel(channel => tables.get(channel).outputs[original.get(channel)])
}

pub proof fn untouched_curves_change_nothing(strength: Strength, channel: Channel, input: Level) {
  claim Adjustment { strength }.table(channel).outputs[input] == input

  curve.two_points_make_a_line(Curve(), input)
}

// At 100 a table is just what its curves give, and at 0 no level changes.
pub proof fn strength_goes_from_none_to_all(curves: Adjustment, channel: Channel, input: Level) {
  spec output = curves.table(channel).outputs[input]
  claim if curves.strength == 0 { output == input }
  claim if curves.strength == 100 {
    output == curves.master.output(curves.curve(curve_of(channel)).output(input))
  }
}

// Every output lies between its input and its output at 100, and lowering Strength never moves it
// farther from its input.
pub proof fn easing_off_never_overshoots(
  curves: Adjustment,
  lower: Strength,
  channel: Channel,
  input: Level,
) {
  require lower <= curves.strength

  spec output = curves.table(channel).outputs[input]
  spec full = Adjustment { ..curves, strength: 100 }.table(channel).outputs[input]
  spec eased = Adjustment { ..curves, strength: lower }.table(channel).outputs[input]
  claim min(input, full) <= output <= max(input, full)
  claim (Int(eased) - input).abs() <= (Int(output) - input).abs()
}

// If the points of both its curves rise, a table never dips, at any Strength.
pub proof fn table_never_dips(
  adjustment: Adjustment,
  channel: Channel,
  darker: Level,
  lighter: Level,
) {
  require adjustment.master.has_rising_points()
  require adjustment.curve(curve_of(channel)).has_rising_points()
  require darker <= lighter
  claim adjustment.table(channel).outputs[darker] <= adjustment.table(channel).outputs[lighter]

  own = adjustment.curve(curve_of(channel))
  curve.keeps_tones_in_order(own, darker, lighter)
  curve.keeps_tones_in_order(adjustment.master, own.output(darker), own.output(lighter))
}
