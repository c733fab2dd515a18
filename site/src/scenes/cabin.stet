// A red cabin in the snow, under white mountains.
import shading {
  Rgb, Vec2, abs, exp, floor, fract, gray, noise, random, saturate, sin, smoothstep, vec2,
}
import ./brushes { box, cover, forest, hex, peaks, pine, rough, stroke, touches }

const doorstep = vec2(0.93, 0.72)

pub fn paint(at: Vec2) -> Rgb {
  var paint = hex(0x5b93cf).mix(hex(0xf7e3d0), smoothstep(-0.1, 0.45, at.y))
  paint = with_mountains(paint, at)
  woods = hex(0x32473f).mix(gray(0.72), smoothstep(0.54, 0.7, at.y))
  paint = paint.mix(woods, cover(forest(at, 0.66, 0.17)))
  paint = with_drift(paint, at, 0.645, 0.012)
  paint = with_pine(paint, at, vec2(1.24, 0.73), 0.44)
  paint = with_pine(paint, at, vec2(1.4, 0.75), 0.33)
  paint = with_cabin(with_smoke(paint, at - doorstep), at - doorstep)
  paint = with_drift(paint, at, 0.715, 0.014)
  paint = with_pine(paint, at, vec2(0.37, 0.8), 0.4)
  paint = with_pine(paint, at, vec2(0.15, 0.92), 0.78)
  with_snowfall(with_drift(paint, at, 0.86, 0.045), at)
}

fn with_mountains(behind: Rgb, at: Vec2) -> Rgb {
  distance = 0.52 - 0.42 * peaks(at.x * 1.9 + 4, 12) - at.y
  if not touches(distance) or at.y > 0.7 { return behind }

  slope = at * vec2(11, 7)
  relief = rough(slope + vec2(0.15, 0), 5) - rough(slope, 5)
  rock = smoothstep(0.56, 0.68, rough(at * 24, 5))
  face = gray(0.86 + relief * 1.3 - rock * 0.3).mix(gray(0.8), smoothstep(0.25, 0.58, at.y) * 0.7)
  behind.mix(face, cover(distance))
}

fn with_drift(behind: Rgb, at: Vec2, level: F32, swell: F32) -> Rgb {
  distance = level + swell * sin(at.x * 3.4 + level * 44) - at.y
  if not touches(distance) { return behind }

  ripples = rough(vec2(at.x * 5 + at.y * 6, at.y * 34))
  behind.mix(gray(0.66 + 0.2 * exp(distance * 11) + 0.13 * ripples), cover(distance))
}

fn with_pine(behind: Rgb, at: Vec2, foot: Vec2, height: F32) -> Rgb {
  distance = pine(at, foot, height)
  if not touches(distance) { return behind }

  boughs = rough(vec2(at.x * 22, (at.y - abs(at.x - foot.x) * 0.7) * 42) / height)
  needles = hex(0x050c07).mix(hex(0x2f5a38), boughs)
  snow = smoothstep(0.54, 0.6, boughs) * cover(at.y - foot.y + height * 0.08)
  behind.mix(needles.mix(gray(0.85 - (at.x - foot.x) / height), snow), cover(distance))
}

// Here and in the smoke, `at` is measured from the doorstep.
fn with_cabin(behind: Rgb, at: Vec2) -> Rgb {
  if at.length() > 0.32 { return behind }

  half = vec2(abs(at.x), at.y)
  under_roof = at.y + 0.235 - half.x * 0.72
  boards = 0.8 + 0.2 * smoothstep(0, 0.25, fract(at.x * 60)) + 0.1 * noise(at * vec2(200, 14))
  wall = hex(0xb5321f) * boards * (0.45 + 0.55 * smoothstep(0, 0.06, under_roof))
  window = min(
    box(half, vec2(0.092, -0.07), vec2(0.025, 0.025)),
    box(at, vec2(0, -0.16), vec2(0.014, 0.014)),
  )
  panes = max(window, 0.0016 - min(abs(half.x - 0.092), abs(at.y + 0.07)))
  door = box(at, vec2(0, -0.04), vec2(0.024, 0.06))
  roof = stroke(half, vec2(0, -0.24), vec2(0.18, -0.11), 0.015)
  behind
    .mix(gray(0.25 + 0.2 * noise(at * 150)), cover(box(at, vec2(0.09, -0.21), vec2(0.016, 0.04))))
    .mix(wall, cover(max(box(at, vec2(0, -0.1), vec2(0.15, 0.14)), -under_roof)))
    .mix(gray(0.88), cover(min(window, door) - 0.005))
    .mix(hex(0xffc857), cover(panes))
    .mix(hex(0x1f4a3d) * boards, cover(door))
    .mix(gray(0.88 - under_roof * 5), cover(roof))
}

fn with_smoke(behind: Rgb, at: Vec2) -> Rgb {
  risen = -0.25 - at.y
  off_center = abs(at.x - 0.09 - risen * risen * 2 - 0.008 * sin(risen * 45))
  thickness = saturate(1 - off_center / (0.014 + abs(risen) * 0.25))
  if risen < 0 or thickness == 0 { return behind }
  behind.mix(gray(0.45), saturate(thickness * rough(at * 30) * 2 * exp(-risen * 7)))
}

// Each cell of a grid has one flake, somewhere near its middle.
fn with_snowfall(behind: Rgb, at: Vec2) -> Rgb {
  grid = at.rotate(vec2(0.8, 0.6)) * 15
  cell = (floor(grid.x) * 99 + floor(grid.y)).to_int_clamped(-9999, 9999)
  flake = vec2(random(cell), random(cell + 7000)) * 0.8 + 0.1
  behind.mix(
    gray(1),
    0.8 * cover((grid.map(fract) - flake).length() / 15 - 0.003 * random(cell + 3)),
  )
}
