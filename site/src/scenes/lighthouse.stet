// A lighthouse at dusk, under a wide smooth sky that bands easily.
import shading { Rgb, Vec2, abs, exp, fract, gray, saturate, smoothstep, vec2 }
import ./brushes { box, cover, hex, rough, touches }

const horizon: F32 = 0.68
const sunset = vec2(0.42, 0.665)
const moon = vec2(0.72, 0.12)
const lantern = vec2(1.12, 0.24)

pub fn paint(at: Vec2) -> Rgb {
  backdrop = if at.y < horizon { sky(at) } else { sea(at) }
  with_beam(with_headland(with_tower(backdrop, at - lantern), at), at - lantern)
}

fn sky(at: Vec2) -> Rgb {
  from_sun = ((at - sunset) * vec2(0.45, 1)).length()
  crescent = max((at - moon).length() - 0.026, 0.025 - (at - moon - vec2(0.009, -0.007)).length())
  hex(0x1c2f6e)
    .mix(hex(0x8a5fa8), smoothstep(-0.1, 0.5, at.y))
    .mix(hex(0xf5876a), smoothstep(0.3, 0.72, at.y))
    .mix(hex(0xffd98a), exp(-from_sun * 8))
    .mix(hex(0xfff8e6), cover(min(crescent, (at - sunset).length() - 0.036)))
}

fn sea(at: Vec2) -> Rgb {
  depth = at.y - horizon
  waves = rough(vec2((at.x - 0.6) * 3.5, 9) / (depth + 0.07), 3)
  mirrored = sky(vec2(at.x, horizon - 0.06 - depth * 0.9 - waves * 0.14))
  glitter = exp(-abs(at.x - sunset.x) / (0.03 + depth * 0.25)) * smoothstep(0.4, 0.7, waves)
  mirrored.mix(hex(0x10244d), 0.15 + 0.6 * waves).mix(hex(0xffe2a0), glitter)
}

// Here and in the beam, `at` is measured from the lantern.
fn with_tower(behind: Rgb, at: Vec2) -> Rgb {
  if abs(at.x) > 0.08 or at.y > 0.5 { return behind }

  radius = 0.032 + at.y * 0.07
  coat = if fract(at.y * 5.5) < 0.55 { hex(0xd0342c) } else { gray(0.92) }
  tower = max(abs(at.x) - radius, 0.03 - at.y)
  cap = max(abs(at.x) * 0.9 - at.y - 0.062, at.y + 0.026)
  gallery = box(at, vec2(0, 0.03), vec2(0.048, 0.006))
  window =
    min(box(at, vec2(0, 0.23), vec2(0.007, 0.014)), box(at, vec2(0, 0.42), vec2(0.012, 0.03)))
  behind
    .mix(coat * (0.72 - 0.28 * at.x / radius), cover(tower))
    .mix(hex(0xffd877), cover(box(at, vec2(0, 0), vec2(0.023, 0.027))))
    .mix(hex(0x14121c), cover(min(window, min(cap, gallery))))
}

fn with_headland(behind: Rgb, at: Vec2) -> Rgb {
  if at.y < 0.6 { return behind }

  distance = 1.1 - 0.43 * smoothstep(0.55, 1.06, at.x) + (rough(at * 9) - 0.5) * 0.09 - at.y
  if not touches(distance) { return behind }
  facing_sun = saturate((rough(at * 14 + vec2(0.2, 0.1), 5) - rough(at * 14, 5)) * 4 + 0.3)
  rock = hex(0x08070d).mix(hex(0x9c6858), facing_sun * (0.3 + 0.7 * exp(distance * 9)))
  behind.mix(rock, cover(distance))
}

fn with_beam(behind: Rgb, at: Vec2) -> Rgb {
  spread = abs(at.y - at.x * 0.03) / (0.018 + abs(at.x) * 0.12)
  beam = smoothstep(1, 0.2, spread) * exp(-abs(at.x) * 2.2) * 0.55
  behind.mix(hex(0xfff4d0), saturate(beam + exp(-at.length() * 38)))
}
