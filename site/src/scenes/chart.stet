// A test chart, of smooth ramps and even steps that run from black to white.
import math { tau }
import shading { Rgb, Vec2, cos, floor, gray, rgb, saturate }

pub fn paint(at: Vec2) -> Rgb {
  across = saturate((at.x - 0.02) / 1.46)
  if at.y < 0.26 { return gray(across) }
  if at.y < 0.4 { return gray(floor(at.x / 1.5 * 11) / 10) }
  if at.y < 0.48 { return rgb(across, 0, 0) }
  if at.y < 0.56 { return rgb(0, across, 0) }
  if at.y < 0.64 { return rgb(0, 0, across) }

  hue = (rgb(0, 2, 1) / 3 + across).map(turn => 0.5 + 0.5 * cos(turn * F32(tau)))
  down = (at.y - 0.82) / 0.18
  if down < 0 { hue.mix(gray(1), -down) } else { hue * (1 - down) }
}
