// Hot-air balloons over green hills, with a gray road that runs between them.
import shading { Rgb, Vec2, abs, fract, gray, noise, saturate, sin, smoothstep, sqrt, vec2 }
import ./brushes { box, cover, hex, rough, stroke, touches }

const road_start: F32 = 0.76

pub fn paint(at: Vec2) -> Rgb {
  var paint = sky(at)
  paint = with_hill(paint, at, 0.64, hex(0x8fb5c4))
  paint = with_hill(paint, at, 0.68, hex(0x629c84))
  paint = with_hill(paint, at, 0.72, hex(0xc9bf45))
  paint = with_road(with_meadow(paint, at), at)
  paint = with_balloon(paint, at, vec2(0.86, 0.5), 0.04, hex(0x7a35b0), gray(0.95))
  paint = with_balloon(paint, at, vec2(1.17, 0.27), 0.1, hex(0x0d62c9), gray(0.97))
  with_balloon(paint, at, vec2(0.45, 0.29), 0.2, hex(0xe02a1e), hex(0xffcb1f))
}

fn sky(at: Vec2) -> Rgb {
  clear = hex(0x1f6fd0).mix(hex(0xd5ecf7), smoothstep(-0.15, 0.7, at.y))
  if at.y > 0.72 { return clear }

  overhead = vec2(at.x * 3 + 7, at.y * 7)
  cloud = rough(overhead, 6)
  sunlit = saturate(0.93 + (rough(overhead + vec2(0, 0.2)) - cloud) * 0.8)
  clear.mix(gray(sunlit), smoothstep(0.52, 0.66, cloud))
}

fn with_hill(behind: Rgb, at: Vec2, level: F32, grass: Rgb) -> Rgb {
  distance = level + 0.11 * (noise(vec2(at.x * 2.6, level * 90)) - 0.5) - at.y
  if not touches(distance) { return behind }
  behind.mix(grass * (0.92 + distance * 1.5 + 0.16 * rough(at * vec2(14, 70))), cover(distance))
}

fn with_meadow(behind: Rgb, at: Vec2) -> Rgb {
  distance = road_start + 0.04 * (at.x - 0.9) * (at.x - 0.9) - at.y
  if not touches(distance) { return behind }

  tufts = rough(vec2((at.x - 0.9) * 3, 1.6) / (at.y - road_start + 0.06), 6)
  behind.mix(
    hex(0x86bd3f).mix(hex(0x0c3a12), saturate(tufts * 0.8 - 0.25 - distance * 2.4)),
    cover(distance),
  )
}

fn with_road(behind: Rgb, at: Vec2) -> Rgb {
  near = at.y - road_start
  if near < 0 { return behind }

  half_width = 0.008 + near * 0.85
  off_center = abs(at.x - 0.9 - 0.11 * sin(sqrt(near) * 13))
  dashes =
    cover(off_center - half_width * 0.035) * smoothstep(0.45, 0.55, fract(0.9 / (near + 0.05)))
  surface = gray(0.54 - near * 0.5 + 0.04 * noise(at * 300)).mix(gray(0.95), dashes)
  behind.mix(surface, cover((off_center - half_width) * 0.4))
}

fn with_balloon(behind: Rgb, at: Vec2, center: Vec2, radius: F32, cloth: Rgb, stripe: Rgb) -> Rgb {
  own = (at - center) / radius
  if abs(own.x) > 1.1 or abs(own.y) > 1.8 { return behind }

  // The envelope is a ball that runs down into a cone.
  width = if own.y < 0.6 {
    sqrt(max(1 - own.y * own.y, 0.001))
  } else {
    max(1.25 - 0.75 * own.y, 0.1)
  }

  envelope = if own.y < 0.6 {
    own.length() - 1
  } else {
    max((abs(own.x) - width) * 0.8, own.y - 1.38)
  }

  around = (own.x / width).clamp(-1, 1).asin()
  gores = sin(around * 9)
  light = (0.86 - 0.2 * around - 0.2 * own.y) * (0.92 + 0.08 * abs(gores))
  ropes = stroke(vec2(abs(own.x), own.y), vec2(0.2, 1.38), vec2(0.1, 1.58), 0.007)
  basket = box(own, vec2(0, 1.65), vec2(0.11, 0.08))
  behind
    .mix(hex(0x2a1608) * (1 - own.x * 8), cover(min(ropes, basket) * radius))
    .mix(
      cloth.mix(stripe, cover(gores * radius * width / 9)) * min(light, 1),
      cover(envelope * radius),
    )
}
