// What each scene has to teach.
import ../rules/picture { Place }
import ../rules/samples { Kind }
import ./scene { Scene }

// Something that was painted a true gray, or as near to black or white as its scene gets.
pub data Thing { name: Str, place: Place }

pub table suggestion(scene: Scene, kind: Kind) -> Thing {
  :lake       | :black => thing("the tall pine", 0.932, 0.587)
  :lake       | :gray  => thing("the boulder", 0.19, 0.88)
  :lake       | :white => thing("the sun", 0.62, 0.2)
  :pool       | :black => thing("the shadow under the 8 ball", 0.636, 0.744)
  :pool       | :gray  => thing("the cue ball", 0.3, 0.69)
  :pool       | :white => thing("the cue ball's glint", 0.235, 0.522)
  :cabin      | :black => thing("a pine's needles", 0.838, 0.504)
  :cabin      | :gray  => thing("the snow", 0.56, 0.85)
  :cabin      | :white => thing("the sunlit slope", 0.525, 0.287)
  :lighthouse | :black => thing("the rocks", 0.592, 0.907)
  :lighthouse | :gray  => thing("the tower's pale band", 0.745, 0.56)
  :lighthouse | :white => thing("the sun", 0.28, 0.655)
  :balloons   | :black => thing("the basket's dark side", 0.313, 0.609)
  :balloons   | :gray  => thing("the road", 0.49, 0.92)
  :balloons   | :white => thing("the top of the cloud", 0.447, 0.224)
  :chart      | :black => thing("the first step", 0.045, 0.33)
  :chart      | :gray  => thing("the middle step", 0.5, 0.33)
  :chart      | :white => thing("the last step", 0.955, 0.33)
}

fn thing(name: Str, across: F64, down: F64) -> Thing {
  Thing { name, place: Place { across, down } }
}

pub table advice(scene: Scene) -> Text {
  :lake       => "Nothing here is black or white. Drag the two ends of the curve sideways, to where the "
    + "histogram starts and stops. Then go too far, and see what you lose."
  :pool       => "Lamplight has turned everything orange. Pick a gray on the cue ball, and the shadows "
    + "stay orange. So pick more, on the top of the 8 ball and on its white patch. The glints were "
    + "clipped already, so they aren't counted against you."
  :cabin      => "Snow in the shade comes out blue. Pick a gray on it, and look at what that did to the "
    + "red and blue curves. Then lift the middle of the master."
  :lighthouse => "Drag the top of the curve left to bring back the light. Too few tones were "
    + "recorded to fill the range, so switch on Banding and watch the sky."
  :balloons   =>
    "Each dye has faded differently, so one gray can't mend this. Pick a black on the big "
      + "basket's dark side, a white on the cloud and a gray on the road. Then see what the black and "
      + "the white have clipped."
  :chart      => "This already uses all 256 levels, so any contrast that you add in one place is taken "
    + "from another. Try the S-curve, and compare crushed with skipped."
}
