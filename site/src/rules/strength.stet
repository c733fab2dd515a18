// Easing off an adjustment, so that each level goes only part of the way.
import ./color { Level }

// In whole percents.
pub type Strength = Int where 0 <= it <= full_strength

pub const full_strength = 100

// Moves a level that share of the way from its input to its output at full strength.
pub fn faded(input: Level, full: Level, strength: Strength) -> Level {
  // It's the nearest whole level, and an exact half goes toward the input. These are in hundredths.
  spec wanted = strength * (Int(full) - input)
  spec moved = 100 * (Int(result) - input)
  claim (moved - wanted).abs() < 50 or moved.abs() == wanted.abs() - 50
  claim min(input, full) <= result <= max(input, full)
  claim never panics

  distance = ((Int(full) - input).abs() * strength + 49) / full_strength
  u8(if full < input { input - distance } else { input + distance })
}
