// A mountain lake at sunrise, with a red canoe and gray boulders.
import shading { Rgb, Vec2, abs, exp, gray, noise, saturate, smoothstep, vec2 }
import ./brushes { cover, forest, hex, oval, peaks, pine, rough, stroke, touches }

const shore: F32 = 0.6
const sun = vec2(0.93, 0.2)
const canoe = vec2(0.86, 0.765)

pub fn paint(at: Vec2) -> Rgb {
  var paint = if at.y < shore { far_side(at) } else { with_canoe(water(at), at) }
  paint = with_boulder(paint, at, vec2(0.04, 0.86), vec2(0.17, 0.14))
  paint = with_boulder(paint, at, vec2(0.5, 0.98), vec2(0.11, 0.065))
  paint = with_boulder(paint, at, vec2(0.26, 0.95), vec2(0.19, 0.13))

  trees = min(pine(at, vec2(1.43, 1.1), 0.98), pine(at, vec2(1.27, 1.06), 0.56))
  paint.mix(hex(0x030806).mix(hex(0x14301f), rough(at * vec2(45, 80))), cover(trees))
}

fn far_side(at: Vec2) -> Rgb {
  var paint = sky(at)
  paint = with_ridge(paint, at, 0.45, 0.3, hex(0x8590bd))
  paint = with_ridge(paint, at, 0.51, 0.21, hex(0x546c9c))
  paint = with_ridge(paint, at, 0.56, 0.14, hex(0x2c4c6e))
  trees = hex(0x0c2428).mix(hex(0x527278), smoothstep(0.55, 0.62, at.y))
  paint.mix(trees, cover(forest(at, shore, 0.085)))
}

fn sky(at: Vec2) -> Rgb {
  clear = hex(0x3a78c0).mix(hex(0xffd9ae), smoothstep(-0.1, 0.38, at.y))
  clouds = smoothstep(0.5, 0.85, rough(vec2(at.x * 2.4, at.y * 15)))
  from_sun = (at - sun).length()
  clear.mix(hex(0xffe9da), clouds * 0.7).mix(hex(0xfffcf2), saturate(1.35 * exp(-from_sun * 9)))
}

// Mist gathers at the foot of each ridge.
fn with_ridge(behind: Rgb, at: Vec2, foot: F32, height: F32, rock: Rgb) -> Rgb {
  distance = foot - height * peaks(at.x * 1.7 + foot * 31, foot * 100) - at.y
  if not touches(distance) { return behind }

  gullies = rough(vec2(at.x * 26 + at.y * 12, at.y * 14))
  mist = smoothstep(foot - height * 0.7, foot + 0.06, at.y)
  behind.mix((rock * (0.86 + 0.28 * gullies)).mix(hex(0xe6d8d6), mist * 0.75), cover(distance))
}

fn water(at: Vec2) -> Rgb {
  depth = at.y - shore
  ripple = noise(vec2(at.x * 9, 14 / (depth + 0.12))) - 0.5
  mirrored = far_side(vec2(at.x + ripple * depth * 0.07, shore - depth * (1.1 + ripple * 0.12)))
  (mirrored * 0.92).mix(hex(0x0b3550), 0.12 + depth * 1.3)
}

fn with_canoe(behind: Rgb, at: Vec2) -> Rgb {
  if (at - canoe).length() > 0.15 { return behind }
  if at.y < canoe.y { return with_paddler(behind, at - canoe) }

  wobble = (noise(vec2(at.x * 10, at.y * 190)) - 0.5) * 0.014
  behind.mix(with_paddler(behind, vec2(at.x - canoe.x + wobble, canoe.y - at.y)), 0.45)
}

// Here `at` is measured from the middle of the canoe's waterline.
fn with_paddler(behind: Rgb, at: Vec2) -> Rgb {
  body = stroke(at, vec2(0.02, -0.02), vec2(0.015, -0.05), 0.011)
  head = oval(at, vec2(0.012, -0.07), vec2(0.008, 0.009))
  hull = max(oval(at, vec2(0, -0.03), vec2(0.125, 0.045)), -0.02 - at.x * at.x - at.y)
  paddle = stroke(at, vec2(0.004, -0.06), vec2(-0.035, 0.004), 0.0018)
  behind
    .mix(hex(0xf0b429), cover(body))
    .mix(hex(0xe03a24) * (0.6 + abs(at.y) * 14), cover(hull))
    .mix(hex(0x24160f), cover(min(head, paddle)))
}

fn with_boulder(behind: Rgb, at: Vec2, center: Vec2, radii: Vec2) -> Rgb {
  outline = oval(at, center, radii)
  if outline > 0.03 { return behind }

  lumps = rough(at * 11)
  toward_sun = ((at - center) / radii).dot(vec2(0.45, -0.85))
  relief = (rough(at * 30, 5) - rough(at * 30 + vec2(0.1, -0.15), 5)) * 0.7
  stone = gray(0.05 + saturate(0.16 + toward_sun * 0.42 + relief) * (0.7 + 0.5 * lumps))
  behind.mix(stone, cover(outline + (lumps - 0.5) * 0.05))
}
