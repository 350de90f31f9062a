// A motion of a frame, as a list of poses. The page draws a moving frame only from a Film, and a
// Film refuses any pose that the bars wouldn't allow, so a fault in the physics can't be shown.
import /site/src/rules/frame { Frame }
import /site/src/rules/rigidity { Bar, Joint }
import ./lawful { has_fallen, is_at_rest, is_lawful, is_small_step }
import ./point { Point }

// Where each joint is.
pub type Pose = List<Point>

// In centimeters, how far a bar's length may be off, and how far a joint may go between poses.
const length_tolerance = 0.05
const longest_step = 15.0

// How far some joint has to go for a collapse to count as one.
const least_fall = 40.0

pub fn place_of(joint: Joint) -> Point { Point { x: F64(joint.x), y: F64(joint.y) } }

pub fn rest_pose(joints: [Joint]) -> Pose {
  claim is_at_rest(joints, result)

  joints.map(place_of)
}

pub type Film { joints: List<Joint>, bars: List<Bar>, pub readonly poses: List<Pose> }
  claim every at in 0..@poses.size {
    is_lawful(@joints, @bars, @poses[at])
      and is_small_step(if at == 0 { rest_pose(@joints) } else { @poses[at - 1] }, @poses[at])
  }
  claim every method { @joints == old @joints and @bars == old @bars }

fn is_possible(joints: [Joint], bars: [Bar], pose: [Point]) -> Bool {
  claim result == is_lawful(joints, bars, pose)

  pose.size == joints.size
    and (every at, joint in joints {
      if joint.is_foot { pose[at] == place_of(joint) } else { pose[at].y >= 0.0 }
    })
    and bars.all(bar => bar.fits(joints) and keeps_length(joints, bar, pose))
}

fn keeps_length(joints: [Joint], bar: Bar, pose: [Point]) -> Bool {
  length = place_of(joints[bar.from]).distance_to(place_of(joints[bar.to]))
  pose[bar.from].distance_to(pose[bar.to]).is_near(length, length_tolerance)
}

fn is_near(before: [Point], after: [Point]) -> Bool {
  claim result == is_small_step(before, after)

  before.size == after.size
    and every at in 0..after.size { before[at].distance_to(after[at]) <= longest_step }
}

pub spec fn Film.is_of(self, frame: Frame) -> Bool {
  @joints == frame.joints and @bars == frame.bars
}

pub fn Film.new(frame: Frame) -> Film {
  claim result.is_of(frame) and result.poses.is_empty()

  Film { joints: frame.joints, bars: frame.bars, poses: [] }
}

// Returns false, and records nothing, if the frame couldn't go from its last pose to this one.
pub fn Film.record(edit self, pose: Pose) -> Bool {
  claim result == (is_lawful(@joints, @bars, pose) and is_small_step(old @ending(), pose))
  claim identical(@poses, if result { old @poses + [pose] } else { old @poses })

  before = if @poses.is_empty() { rest_pose(@joints) } else { @poses[@poses.size - 1] }
  if not is_possible(@joints, @bars, pose) or not is_near(before, pose) { return false }
  @poses.push(pose)
  true
}

// The pose after this many steps. A film starts at rest, and stays where it ends.
pub fn Film.pose_at(self, steps: Int) -> Pose {
  claim is_lawful(@joints, @bars, result) or is_at_rest(@joints, result)
  claim if steps <= 0 or @poses.is_empty() { is_at_rest(@joints, result) }
  claim if 1 <= steps <= @poses.size { identical(result, @poses[steps - 1]) }
  claim if steps > @poses.size > 0 { identical(result, @poses[@poses.size - 1]) }

  shown = min(steps, @poses.size)
  if shown <= 0 { rest_pose(@joints) } else { @poses[shown - 1] }
}

pub fn Film.ending(self) -> Pose {
  claim if @poses.is_empty() {
    is_at_rest(@joints, result)
  } else {
    identical(result, @poses[@poses.size - 1])
  }

  @pose_at(@poses.size)
}

pub fn Film.falls_far(self) -> Bool {
  claim if result { has_fallen(@joints, @ending()) }

  @travel() >= least_fall
}

// How far from its place the joint that moves most has ended up.
pub fn Film.travel(self) -> F64 {
  var furthest = 0.0
  for at, place in @ending() {
    furthest = max(furthest, place.distance_to(place_of(@joints[at])))
  }

  furthest
}
