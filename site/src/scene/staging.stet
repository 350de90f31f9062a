// Where the couple stand, and where their hands and the next bar are.
import math { pi }
import /site/src/physics/film { Pose, rest_pose }
import /site/src/physics/point { Point }
import /site/src/rules/frame { Frame }
import /site/src/rules/rigidity { Bar }

pub fn your_place(frame: Frame) -> F64 {
  F64(frame.joints.map(joint => joint.x).min() else 0) - 42.0
}

pub fn their_place(frame: Frame) -> F64 {
  F64(frame.joints.map(joint => joint.x).max() else 0) + 52.0
}

// The spot on the frame's left edge that was at this height when it was at rest.
pub fn handhold(frame: Frame, pose: Pose, height: F64) -> Point {
  rest = rest_pose(frame.joints)
  crossings = frame.bars.filter_map(bar => {
    (from, to) = (rest[bar.from], rest[bar.to])
    if (from.y < height) == (to.y < height) { return none }
    share = (height - from.y) / (to.y - from.y)
    some((from.toward(to, share).x, pose[bar.from].toward(pose[bar.to], share)))
  })

  (crossings.min_by(crossing => crossing.0) else panic("all the furniture is taller than a hand")).1
}

// A bar that isn't in yet. `travelled` runs from 0, in the partner's hand, to 1, on its joints.
pub data Flight { from: Point, to: Point, hand: Point, travelled: F64 }

// In each beat, the partner lifts a bar, holds it upright for a while, and then swings it into
// place.
pub fn flight(bar: Bar, pose: Pose, partner: F64, progress: F64) -> Flight {
  (lifted, travelled) = (eased(progress, 0.05, 0.4), eased(progress, 0.62, 1.0))
  (from, to) = if pose[bar.from].y < pose[bar.to].y {
    (pose[bar.from], pose[bar.to])
  } else {
    (pose[bar.to], pose[bar.from])
  }

  hand = Point { x: partner - 33.0, y: 66.0 + 46.0 * lifted }
  middle = hand.toward(from.toward(to, 0.5), travelled)
  angle = pi / 2.0 + ((to.y - from.y).atan2(to.x - from.x) - pi / 2.0) * travelled
  half = Point { x: angle.cos(), y: angle.sin() } * (from.distance_to(to) / 2.0 * lifted)
  push = Point { x: -14.0 * (pi * travelled).sin(), y: -46.0 * travelled * travelled }
  Flight { from: middle - half, to: middle + half, hand: hand + push, travelled }
}

// Goes smoothly from 0 to 1 as `progress` goes from `start` to `end`.
pub fn eased(progress: F64, start: F64, end: F64) -> F64 {
  share = ((progress - start) / (end - start)).clamp(0.0, 1.0)
  share * share * (3.0 - 2.0 * share)
}
