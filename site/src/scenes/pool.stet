// Balls on a pool table, ray traced under one lamp. In the table's own space a ball's radius is 1,
// y runs up, and colors are amounts of light.
import shading {
  Rgb, Vec2, Vec3, abs, gray, noise, random, rgb, saturate, smoothstep, sqrt, vec2, vec3,
}
import ./brushes { oval, stroke }

// The cue ball's number is 0.
data Ball { center: Vec3, color: Rgb, number: Int }

const ivory = gray(0.74)
const eye = vec3(0, 3.6, -11)
const lamp = vec3(-4, 12, -6)
const rail_distance: F32 = 14

const balls = [
  Ball { center: vec3(-1.9, 1, -2.2), color: ivory, number: 0 },
  Ball { center: vec3(1.15, 1, -1), color: gray(0.006), number: 8 },
  Ball { center: vec3(3.9, 1, 0.8), color: rgb(0.9, 0.55, 0.01), number: 1 },
  Ball { center: vec3(-0.6, 1, 3.6), color: rgb(0.75, 0.015, 0.01), number: 11 },
  Ball { center: vec3(-5.2, 1, 4.4), color: rgb(0.01, 0.09, 0.7), number: 10 },
  Ball { center: vec3(3.2, 1, 7.5), color: rgb(0.17, 0.02, 0.42), number: 4 },
  Ball { center: vec3(-3.8, 1, 10), color: rgb(0.35, 0.02, 0.03), number: 7 },
]

// Four rays for each pixel smooth the edges.
pub fn paint(at: Vec2) -> Rgb {
  var light = gray(0)
  for nudge in [vec2(-3, -1), vec2(1, -3), vec2(3, 1), vec2(-1, 3)] {
    through = at + nudge * 0.00022
    light += trace(vec3(through.x - 0.75, 0.12 - through.y, 1.7).normalize_or_zero())
  }

  (light / 4).map(sqrt)
}

fn trace(ray: Vec3) -> Rgb {
  // The balls are listed from front to back, so the first that's hit is the nearest.
  for ball in balls {
    along = (ball.center - eye).dot(ray)
    depth = 1 + along * along - (ball.center - eye).length_squared()
    if depth > 0 {
      return shade_ball(ball, eye + ray * (along - sqrt(depth)), ray)
    }
  }

  far = eye + ray * ((rail_distance - eye.z) / ray.z)
  if far.y < 0 { felt(eye - ray * (eye.y / ray.y)) } else { beyond(far) }
}

fn shade_ball(ball: Ball, at: Vec3, ray: Vec3) -> Rgb {
  normal = at - ball.center
  to_lamp = (lamp - at).normalize_or_zero()
  bounce = ray - normal * (2 * ray.dot(normal))
  lit = markings(ball, normal)
    * (0.1 + 0.04 * normal.y + saturate(normal.dot(to_lamp) * 0.85 + 0.15))
  mirrored = if bounce.y < -0.02 { felt(at - bounce * (at.y / bounce.y)) } else { gray(0.03) }
  gloss = 0.02 + 0.7 * (1 + ray.dot(normal)).powi(4)
  lit.mix(mirrored, gloss) + smoothstep(0.975, 0.992, bounce.dot(to_lamp)) * 1.2
}

fn markings(ball: Ball, normal: Vec3) -> Rgb {
  if ball.number == 0 { return ivory }

  tilt = shading.direction(random(ball.number + 3) * 1.4 - 0.7)
  face = vec2(normal.x + 0.1, 0.3 - normal.y).rotate(tilt)
  if normal.z < 0 and face.length() < 0.42 {
    return if numeral(ball.number, face * 4) < 0.15 { gray(0.005) } else { ivory }
  }

  is_off_stripe = abs(face.y - 0.3 * (1 + normal.z)) > 0.52
  if ball.number > 8 and is_off_stripe { ivory } else { ball.color }
}

// The distance to the lines of a number, which is about 2 high. It knows only these balls' digits.
fn numeral(number: Int, at: Vec2) -> F32 {
  match number {
    0 => abs(oval(at, vec2(0, 0), vec2(0.42, 0.85)))
    1 => path(at, [vec2(-0.3, -0.55), vec2(0.05, -0.85), vec2(0.05, 0.85)])
    4 => path(at, [vec2(0.25, 0.85), vec2(0.25, -0.85), vec2(-0.6, 0.4), vec2(0.55, 0.4)])
    7 => path(at, [vec2(-0.5, -0.8), vec2(0.5, -0.8), vec2(-0.1, 0.9)])
    8 => min(abs((at - vec2(0, -0.5)).length() - 0.4), abs((at - vec2(0, 0.4)).length() - 0.5))
    else => min(numeral(1, at + vec2(0.55, 0)), numeral(number - 10, at - vec2(0.5, 0)))
  }
}

fn path(at: Vec2, corners: [Vec2]) -> F32 {
  var distance: F32 = 9
  for index in 1..corners.size {
    distance = min(distance, stroke(at, corners[index - 1], corners[index], 0))
  }

  distance
}

fn felt(at: Vec3) -> Rgb {
  to_lamp = (lamp - at).normalize_or_zero()
  var light = 1.15 / (1 + at.length_squared() * 0.016)
  for ball in balls {
    to_ball = ball.center - at
    if to_ball.length_squared() > 30 { continue }
    shadow = smoothstep(0.7, 1.25, to_ball.cross(to_lamp).length())
    light *= (0.2 + 0.8 * shadow) * (1 - 1 / to_ball.length().powi(3))
  }

  rgb(0.02, 0.24, 0.3) * light * (0.93 + 0.14 * noise(at.xz() * 38))
}

// The cushion, the wooden rail, and a dark room whose lights are out of focus.
fn beyond(at: Vec3) -> Rgb {
  fade = 1 / (1 + at.x * at.x * 0.012)
  if at.y < 1.1 { return rgb(0.008, 0.08, 0.1) * fade * (0.1 + at.y * at.y) }
  if at.y < 1.8 {
    return rgb(0.2, 0.06, 0.02) * fade * (at.y - 1) * (0.7 + noise(at.xy() * vec2(0.5, 22)))
  }

  var room = rgb(0.006, 0.007, 0.014) * (at.y - 1.5)
  for bulb in 0..14 {
    center = vec2(F32(bulb) * 1.7 - 11.5 + random(bulb), 2.8 + 2.4 * random(bulb + 40))
    glow = smoothstep(0.5, 0.36, (at.xy() - center).length_squared())
    if glow > 0 {
      room += rgb(0.3, 0.14, 0.04).mix(rgb(0.03, 0.07, 0.16), random(bulb + 80)) * glow
    }
  }

  room
}
