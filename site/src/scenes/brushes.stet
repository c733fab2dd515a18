// What the scenes are painted with. A scene is 1.5 wide and 1 high, with y running down, and its
// colors are the values that a screen shows, from 0 to 1. A shape is given by the distance to its
// edge, which is negative inside it.
import shading { Rgb, Vec2, abs, floor, fract, noise, random, rgb, saturate, vec2 }

const edge_softness: F32 = 0.0022

pub inline fn hex(code: Int) -> Rgb {
  rgb(F32((code >> 16) & 255), F32((code >> 8) & 255), F32(code & 255)) / 255
}

// How much of a pixel a shape covers.
pub fn cover(distance: F32) -> F32 { saturate(0.5 - distance / edge_softness) }

// Whether a shape is near enough to be worth shading.
pub fn touches(distance: F32) -> Bool { distance < edge_softness }

pub fn box(at: Vec2, center: Vec2, half_size: Vec2) -> F32 {
  max(abs(at.x - center.x) - half_size.x, abs(at.y - center.y) - half_size.y)
}

pub fn oval(at: Vec2, center: Vec2, radii: Vec2) -> F32 {
  (((at - center) / radii).length() - 1) * min(radii.x, radii.y)
}

pub fn stroke(at: Vec2, from: Vec2, to: Vec2, radius: F32) -> F32 {
  along = saturate((at - from).dot(to - from) / (to - from).length_squared())
  (at - from.mix(to, along)).length() - radius
}

// Noise with finer and finer detail, from 0 to 1.
pub fn rough(at: Vec2, layers: Int = 4) -> F32 {
  var total: F32 = 0, weight: F32 = 0.5, place = at
  for _ in 0..layers {
    total += noise(place) * weight
    place = vec2(place.x * 1.7 + place.y * 1.1 + 5.2, place.y * 1.7 - place.x * 1.1 + 1.3)
    weight /= 2
  }

  total / (1 - 2 * weight)
}

// A jagged skyline, from 0 to 1.
pub fn peaks(x: F32, seed: F32) -> F32 {
  var total: F32 = 0, weight: F32 = 0.5, place = x
  for _ in 0..6 {
    total += (1 - abs(2 * noise(vec2(place, seed)) - 1)) * weight
    place = place * 2.1 + 3.7
    weight *= 0.45
  }

  total
}

pub fn pine(at: Vec2, foot: Vec2, height: F32) -> F32 {
  down = (at.y - foot.y) / height + 1
  across = abs(at.x - foot.x) / height
  if down < 0 or down > 1 or across > 0.3 { return 1 }

  needles = noise(at * (70 / height))
  tier = fract((down - across * 0.55) * 11 + noise(at * (9 / height)) * 0.9)
  is_bough = down < 0.84 + 0.25 * across + 0.07 * needles
  reach = if is_bough { down * (0.09 + 0.11 * tier + 0.07 * needles) } else { 0.014 }
  (across - reach) * height
}

// A row of pines that stand on the line `ground`.
pub fn forest(at: Vec2, ground: F32, height: F32) -> F32 {
  spacing = height * 0.2
  nearest = floor(at.x / spacing).to_int_clamped(-9999, 9999)
  var distance = ground - height * 0.15 - at.y
  for tree in nearest - 1..=nearest + 1 {
    foot = vec2((F32(tree) + random(tree)) * spacing, ground)
    distance = min(distance, pine(at, foot, height * (0.5 + 0.5 * random(tree + 500))))
  }

  distance
}
