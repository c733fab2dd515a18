// Well-known shapes of curve, to start from.
import ./curve { Curve, Point }

pub table Preset | label: Str {
  straight       | "Straight"
  contrast       | "S-curve"
  lighten        | "Lighten"
  darken         | "Darken"
  matte          | "Matte"
  invert         | "Invert"
}

table points_of(preset: Preset) -> List<Point> {
  :straight => [Point(0, 0), Point(255, 255)]
  :contrast => [Point(0, 0), Point(72, 42), Point(183, 213), Point(255, 255)]
  :lighten  => [Point(0, 0), Point(104, 152), Point(255, 255)]
  :darken   => [Point(0, 0), Point(152, 104), Point(255, 255)]
  :matte    => [Point(0, 40), Point(64, 62), Point(186, 198), Point(255, 232)]
  :invert   => [Point(0, 255), Point(255, 0)]
}

pub fn Preset.curve(self) -> Curve { Curve.through(points_of(self)) }

expect Preset.straight.curve() == Curve()
expect Preset.darken.curve().output(128) < 128 < Preset.lighten.curve().output(128)
