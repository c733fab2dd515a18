// What each scene has to teach.
import ../rules/picture { Place }
import ./scene { Scene }

// Something that was painted a true gray.
pub data GrayThing { name: Str, place: Place }

pub table gray_thing(scene: Scene) -> GrayThing {
  :lake       => thing("the boulder", 0.19, 0.88)
  :pool       => thing("the cue ball", 0.3, 0.69)
  :cabin      => thing("the snow", 0.56, 0.85)
  :lighthouse => thing("the tower's pale band", 0.745, 0.56)
  :balloons   => thing("the road", 0.49, 0.92)
  :chart      => thing("the middle step", 0.5, 0.33)
}

fn thing(name: Str, across: F64, down: F64) -> GrayThing {
  GrayThing { name, place: Place { across, down } }
}

pub table advice(scene: Scene) -> Text {
  :lake       => "Nothing here is black or white. Drag the two ends of the curve sideways, to where the "
    + "histogram starts and stops. Then go too far, and see what you lose."
  :pool       => "Lamplight has turned everything orange. Press Pick a gray and click the cue ball. Its "
    + "glint was clipped already, so that isn't counted against you."
  :cabin      => "Snow in the shade comes out blue. Pick a gray on it, and look at what that did to the "
    + "red and blue curves. Then lift the middle of the master."
  :lighthouse => "Drag the top of the curve left to bring back the light. Too few tones were "
    + "recorded to fill the range, so switch on Banding and watch the sky."
  :balloons   => "Each dye has faded differently, so the master can't mend this. Drag in the ends of "
    + "the red, green and blue curves, each to its own histogram."
  :chart      => "This already uses all 256 levels, so any contrast that you add in one place is taken "
    + "from another. Try the S-curve, and compare crushed with skipped."
}
