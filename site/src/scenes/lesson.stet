// What each scene has to teach.
import ../rules/picture { Place }
import ./scene { Scene }

// Something that was painted a true gray.
pub data GrayThing { name: Str, place: Place }

pub table gray_thing(scene: Scene) -> GrayThing {
  :lake => thing("the boulder", 0.19, 0.88)
  :pool => thing("the cue ball", 0.3, 0.69)
  :cabin => thing("the snow", 0.56, 0.85)
  :lighthouse => thing("the tower's pale band", 0.745, 0.56)
  :balloons => thing("the road", 0.49, 0.92)
  :chart => thing("the middle step", 0.5, 0.33)
}

fn thing(name: Str, across: F64, down: F64) -> GrayThing { GrayThing { name, place: Place { across, down } } }
