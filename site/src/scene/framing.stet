// How much of the room each picture of a piece takes in.
import /site/src/physics/point { Point }

// The middle of the floor is at the origin, y points up, and a unit is a centimeter.
pub data Bounds { left: F64, right: F64, bottom: F64, top: F64 }

pub const usual_room = Bounds { left: -190.0, right: 190.0, bottom: -32.0, top: 292.0 }
const usual_portrait = Bounds { left: -126.0, right: 126.0, bottom: -32.0, top: 256.0 }
const usual_silhouette = Bounds { left: -125.0, right: 125.0, bottom: -10.0, top: 235.0 }

pub fn Bounds.view_box(self) -> Text { "{@left} {-@top} {@right - @left} {@top - @bottom}" }

// Every joint is inside, with this much to spare for what's drawn around it. The bars are straight,
// so they're inside too.
spec fn Bounds.shows(self, pose: [Point], spare: F64) -> Bool {
  every joint in pose {
    if joint.x.is_finite() and joint.y.is_finite() {
      @left <= joint.x - spare
        and joint.x + spare <= @right
        and @bottom <= joint.y - spare
        and joint.y + spare <= @top
    }
  }
}

pub fn room_bounds(pose: [Point]) -> Bounds {
  claim result.shows(pose, 4.0)

  usual_room
}

pub fn portrait_bounds(pose: [Point]) -> Bounds {
  claim result.shows(pose, 12.0)

  usual_portrait
}

pub fn silhouette_bounds(pose: [Point]) -> Bounds {
  claim result.shows(pose, 5.0)

  usual_silhouette
}
