// How much of the room each picture of a piece takes in.
import /site/src/physics/film { Film }
import /site/src/physics/point { Point }
import ./staging { eased }

// The middle of the floor is at the origin, y points up, and a unit is a centimeter.
pub data Bounds { left: F64, right: F64, bottom: F64, top: F64 }

pub const usual_room = Bounds { left: -190.0, right: 190.0, bottom: -32.0, top: 292.0 }
const usual_portrait = Bounds { left: -126.0, right: 126.0, bottom: -32.0, top: 256.0 }
const usual_silhouette = Bounds { left: -125.0, right: 125.0, bottom: -10.0, top: 235.0 }

// How far the drawing goes beyond a joint: its pin, a foot's bracket, and a silhouette's outline.
const pin_radius = 4.0
const bracket_reach = 12.0
const outline_reach = 5.0

// A view that has to widen leaves this much beside the fall, and takes this many of its poses.
const elbow_room = 16.0
const widening_steps = 54.0

pub fn Bounds.view_box(self) -> Text { "{@left} {-@top} {@right - @left} {@top - @bottom}" }

// How many pixels a centimeter takes, when all of this is fitted into a box of that many.
pub fn Bounds.scale_in(self, width: F64, height: F64) -> F64 {
  min(width / (@right - @left), height / (@top - @bottom))
}

// Every joint is inside, with this much to spare for what's drawn around it. The bars are straight,
// so they're inside too.
spec fn Bounds.shows(self, pose: [Point], spare: F64) -> Bool {
  every joint in pose {
    if joint.x.is_finite() and joint.y.is_finite() {
      @left <= joint.x - spare
        and joint.x + spare <= @right
        and @bottom <= joint.y - spare
        and joint.y + spare <= @top
    }
  }
}

fn Bounds.stretched_over(self, pose: [Point], spare: F64) -> Bounds {
  var bounds = self
  for joint in pose {
    bounds.left = bounds.left.min_ignoring_nan(joint.x - spare)
    bounds.right = bounds.right.max_ignoring_nan(joint.x + spare)
    bounds.bottom = bounds.bottom.min_ignoring_nan(joint.y - spare)
    bounds.top = bounds.top.max_ignoring_nan(joint.y + spare)
  }

  bounds
}

// How much further the view has to reach on each side, to take in the whole of this fall. Both
// sides go alike, so that nothing moves in a window that's wide enough already.
pub fn widening_for(fall: Film) -> F64 {
  var furthest = 0.0
  for pose in fall.poses {
    for joint in pose { furthest = max(furthest, joint.x.abs()) }
  }

  if furthest + pin_radius <= usual_room.right { return 0.0 }
  furthest + elbow_room - usual_room.right
}

// The view widens as the fall begins, ahead of any joint. One that outran it would push its edge.
pub fn room_bounds(pose: [Point], widening: F64, steps_fallen: Int) -> Bounds {
  claim result.shows(pose, 4.0)

  wider = widening * eased(F64(steps_fallen), 0.0, widening_steps)
  Bounds {
    ..usual_room,
    left: usual_room.left - wider,
    right: usual_room.right + wider,
  }.stretched_over(pose, pin_radius)
}

pub fn portrait_bounds(pose: [Point]) -> Bounds {
  claim result.shows(pose, 12.0)

  usual_portrait.moved_over(pose, bracket_reach)
}

pub fn silhouette_bounds(pose: [Point]) -> Bounds {
  claim result.shows(pose, 5.0)

  usual_silhouette.moved_over(pose, outline_reach)
}

// It slides sideways before it stretches, so that a small picture keeps a heap as large as it can.
fn Bounds.moved_over(self, pose: [Point], spare: F64) -> Bounds {
  stretched = @stretched_over(pose, spare)
  slide = (stretched.left - @left) + (stretched.right - @right)
  Bounds { ..self, left: @left + slide, right: @right + slide }.stretched_over(pose, spare)
}
