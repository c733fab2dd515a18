// The four curves of an adjustment, and the three lookup tables that they come to.
import json { Json }
import ./color { ByChannel, Channel, Color, Level, by_channel, level_count }
import ./curve { Curve }

pub table CurveName | label: Str {
  master            | "Master"
  red               | "Red"
  green             | "Green"
  blue              | "Blue"
}

pub table curve_of(channel: Channel) -> CurveName {
  :red   => :red
  :green => :green
  :blue  => :blue
}

pub data Adjustment {
  master: Curve = Curve(),
  red: Curve = Curve(),
  green: Curve = Curve(),
  blue: Curve = Curve(),
}

pub Adjustment is Json

pub fn Adjustment.curve(self, name: CurveName) -> edit Curve {
  match name {
    :master => @master
    :red => @red
    :green => @green
    :blue => @blue
  }
}

pub fn Adjustment.with_curve(take self, name: CurveName, replacement: Curve) -> Adjustment {
  edit replaced = @curve(name)
  replaced = replacement
  self
}

// A table has exactly one whole-number output for every input level.
pub data Table { outputs: List<Level> } where outputs.size == level_count

pub type Tables = ByChannel<Table>

// The master curve comes last, so that it can't tint what the color curves have made gray.
pub fn Adjustment.table(self, channel: Channel) -> Table {
  claim every input: Level {
    result.outputs[input] == @master.output(@curve(curve_of(channel)).output(input))
  }

  claim never panics

  own = @curve(curve_of(channel))
  Table { outputs: List.filled_by(level_count, input => @master.output(own.output(u8(input)))) }
}

pub fn Adjustment.tables(self) -> Tables { by_channel(channel => @table(channel)) }

pub fn look_up(tables: Tables, original: Color) -> Color {
  by_channel(channel => tables.get(channel).outputs[original.get(channel)])
}

// If the points of both its curves rise, a table never dips.
pub proof fn table_never_dips(
  adjustment: Adjustment,
  channel: Channel,
  darker: Level,
  lighter: Level,
) {
  require adjustment.master.has_rising_points()
  require adjustment.curve(curve_of(channel)).has_rising_points()
  require darker <= lighter
  claim adjustment.table(channel).outputs[darker] <= adjustment.table(channel).outputs[lighter]

  own = adjustment.curve(curve_of(channel))
  curve.keeps_tones_in_order(own, darker, lighter)
  curve.keeps_tones_in_order(adjustment.master, own.output(darker), own.output(lighter))
}
