// Levels, channels and colors, which the other rules are written in.
import json { Json }

// How bright one channel of a pixel is.
pub type Level = u8

pub const level_count = 256
pub const black: Level = 0
pub const white: Level = 255

pub table Channel | label: Str {
  red             | "Red"
  green           | "Green"
  blue            | "Blue"
}

// One of something for each channel.
pub data ByChannel<T> { red: T, green: T, blue: T }
pub ByChannel<T: Json> is Json

pub fn ByChannel.get(self, channel: Channel) -> read T {
  // Most of the other claims go through this, and would share a mix-up in it.
  claim if channel == :red { identical(result, @red) }
  claim if channel == :green { identical(result, @green) }
  claim if channel == :blue { identical(result, @blue) }

  match channel {
    :red => @red
    :green => @green
    :blue => @blue
  }
}

pub type Color = ByChannel<Level>

pub fn is_neutral(shown: Color) -> Bool { shown.red == shown.green == shown.blue }

pub fn by_channel<T: Owned>(make: fn(Channel) -> T) -> ByChannel<T> {
  ByChannel { red: make(:red), green: make(:green), blue: make(:blue) }
}

pub const all_levels: List<Level> = List.filled_by(level_count, level => u8(level))

pub proof fn lists_each_level_once() {
  claim every level: Level { all_levels.has(level) }
  claim all_levels.all_distinct(level => level)
}

pub fn nearest_level(value: F64) -> Level { u8(value.round().to_int_clamped(0, 255)) }

expect [-9.0, 0.49, 0.5, 254.49, 254.5, 999.0].map(nearest_level) == [0, 0, 1, 254, 255, 255]
