// What's wrong with a photo. A scene is painted as it really looked, and then spoiled.
import shading { Rgb, saturate }
import ../rules/color { ByChannel, Color, Level, nearest_level }

// How the camera recorded one channel. Real black came out as `low` and real white as `high`. A
// `gamma` over 1 darkened what's between them.
pub data Response { low: Level = 0, high: Level = 255, gamma: F64 = 1.0 } where low < high

pub type Flaw = ByChannel<Response>

pub fn Response.record(self, light: F32) -> Level {
  nearest_level(F64(@low) + F64(@high - @low) * F64(saturate(light)).pow(@gamma))
}

pub fn spoil(flaw: Flaw, real: Rgb) -> Color {
  ByChannel {
    red: flaw.red.record(real.r),
    green: flaw.green.record(real.g),
    blue: flaw.blue.record(real.b),
  }
}

pub fn in_all_channels(response: Response) -> Flaw {
  ByChannel { red: response, green: response, blue: response }
}
