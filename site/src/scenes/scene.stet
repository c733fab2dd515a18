// The practice scenes.
import json { Json }
import shading { Rgb, Vec2, vec2 }
import ../rules/color { ByChannel, Color }
import ../rules/picture { Picture, Place }
import ../rules/samples { Kind, Sample }
import ./balloons
import ./cabin
import ./chart
import ./flaw { Flaw, Response, in_all_channels, spoil }
import ./lake
import ./lighthouse
import ./pool

pub const full_height = 600
pub const full_width = full_height * 3 / 2

pub table Scene | title: Str     | problem: Str {
  lake          | "Misty lake"   | "Dull contrast"
  pool          | "Pool hall"    | "Orange cast"
  cabin         | "Snowy cabin"  | "Blue cast"
  lighthouse    | "Lighthouse"   | "Underexposed"
  balloons      | "Old postcard" | "Faded and pink"
  chart         | "Test chart"   | "Nothing wrong"
}

pub Scene is Json

pub fn Scene.flaw(self) -> Flaw {
  match self {
    :lake => in_all_channels(Response { low: 84, high: 200 })
    :pool => ByChannel {
      red: Response { gamma: 0.66 },
      green: Response { gamma: 1.05 },
      blue: Response { gamma: 1.9 },
    }
    :cabin => ByChannel {
      red: Response { gamma: 2.2 },
      green: Response {},
      blue: Response { gamma: 0.38 },
    }
    :lighthouse => in_all_channels(Response { high: 104, gamma: 1.3 })
    :balloons => ByChannel {
      red: Response { low: 104, high: 240 },
      green: Response { low: 44, high: 198 },
      blue: Response { low: 84, high: 190 },
    }
    :chart => in_all_channels(Response {})
  }
}

fn Scene.real_color(self, at: Vec2) -> Rgb {
  match self {
    :lake => lake.paint(at)
    :pool => pool.paint(at)
    :cabin => cabin.paint(at)
    :lighthouse => lighthouse.paint(at)
    :balloons => balloons.paint(at)
    :chart => chart.paint(at)
  }
}

// The picture is half as wide again as it's high.
export fn photograph(scene: Scene, height: Size) -> Picture {
  Picture.painted(height * 3 / 2, height, (x, y) => scene.recorded(x, y, height))
}

// One pixel of the full-size picture, which needn't have been painted yet.
export fn color_at(scene: Scene, place: Place) -> Color {
  (x, y) = place.pixel_in(full_width, full_height)
  scene.recorded(x, y, full_height)
}

pub fn sample_at(scene: Scene, kind: Kind, place: Place) -> Sample {
  (x, y) = place.pixel_in(full_width, full_height)
  Sample { kind, x, y, color: color_at(scene, place) }
}

fn Scene.recorded(self, x: Int, y: Int, height: Size) -> Color {
  spoil(@flaw(), @real_color((vec2(F32(x), F32(y)) + 0.5) / F32(height)))
}
