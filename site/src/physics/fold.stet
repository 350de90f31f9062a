// Films of a frame that folds under its own weight, or sways on its hinges.
//
// Each small step lets the joints coast, and then nudges them until every bar has its length again.
import /site/src/rules/frame { Frame }
import ./film { Film, Pose, rest_pose }
import ./lawful { is_at_rest, is_pose_of }
import ./slack { Flow, Slack, plus, scaled }

pub const poses_a_second = 60

const longest_fall = 6 * poses_a_second
const steps_a_pose = 6
const step_seconds = 1.0 / F64(poses_a_second * steps_a_pose)

// In centimeters and seconds. Gravity is gentler than Earth's, to give the eye time to follow.
const gravity = 620.0
const first_shove = 55.0
const top_speed = 480.0
const floor_friction = 6.0

// The nudging stops when no bar is off by this much, which is well inside what a Film accepts.
const settled_error = 0.01
const most_sweeps = 400

// A fall is over when no joint has moved a centimeter in a fifth of a second.
const still_distance = 1.0
const still_poses = 12

// A sway goes about 9 centimeters each way.
const sway_poses = 45
const sway_step = 0.2

// The frame starts along its remaining hinges, and falls until the bars or the floor stop it. This
// is none if it doesn't come to rest, or if the physics strays from what the bars allow.
pub fn collapse(frame: Frame) -> Film? {
  claim if result is some(film) { film.is_of(frame) }

  var body = Body(frame, scaled(Slack(frame).lean(), first_shove)), film = Film(frame)
  for shot in 0..longest_fall {
    seconds = F64(shot) / F64(poses_a_second)
    for _ in 0..steps_a_pose {
      body.feel_forces(drag_at(seconds))
      body.coast(step_seconds)
    }

    if not film.record(body.pose) { return none }
    if has_stopped(film) { return film }
  }

  none
}

// The drag grows, so that a dangling part doesn't swing all evening.
fn drag_at(seconds: F64) -> F64 { min(0.3 + 0.7 * seconds * seconds, 4.0) }

fn has_stopped(film: Film) -> Bool {
  if film.poses.size < still_poses { return false }
  (before, now) = (film.pose_at(film.poses.size - still_poses), film.ending())
  every joint in 0..now.size { before[joint].distance_to(now[joint]) < still_distance }
}

pub type Sway { forward: Film, backward: Film }

// A frame that stands has no sway at all.
pub spec fn Sway.is_of(self, frame: Frame) -> Bool {
  @forward.is_of(frame)
    and @backward.is_of(frame)
    and if frame.stands() { @forward.poses.is_empty() and @backward.poses.is_empty() }
}

pub fn Sway.new(frame: Frame) -> Sway {
  claim result.is_of(frame)

  if frame.stands() { return Sway { forward: Film(frame), backward: Film(frame) } }
  lean = Slack(frame).lean()
  Sway { forward: drift(frame, lean), backward: drift(frame, scaled(lean, -1.0)) }
}

// `swing` runs from -1 to 1, and the frame is at rest at 0.
pub fn Sway.pose_at(self, swing: F64) -> Pose {
  claim every frame: Frame {
    if @is_of(frame) {
      is_pose_of(frame, result) and if frame.stands() { is_at_rest(frame.joints, result) }
    }
  }

  steps = (swing.abs() * F64(sway_poses)).round().to_int_clamped(0, sway_poses)
  if swing < 0.0 { @backward.pose_at(steps) } else { @forward.pose_at(steps) }
}

fn drift(frame: Frame, take flow: Flow) -> Film {
  var body = Body(frame, flow), film = Film(frame)
  for _ in 0..sway_poses {
    body.coast(sway_step)
    if not film.record(body.pose) { break }
  }

  film
}

// `from_share` and `to_share` are how much of a nudge each end takes. A foot takes none.
type Rod { from: Size, to: Size, length: F64, from_share: F64, to_share: F64 }

type Body { rods: List<Rod>, is_foot: List<Bool>, pose: Pose, velocities: Flow }

fn Body.new(frame: Frame, take velocities: Flow) -> Body {
  pose = rest_pose(frame.joints)
  is_foot = frame.joints.map(joint => joint.is_foot)
  rods = frame.bars.map(bar => Rod {
    from: bar.from,
    to: bar.to,
    length: pose[bar.from].distance_to(pose[bar.to]),
    from_share: share(is_foot[bar.from], is_foot[bar.to]),
    to_share: share(is_foot[bar.to], is_foot[bar.from]),
  })

  Body { rods, is_foot, pose, velocities }
}

table share(is_foot: Bool, is_other_foot: Bool) -> F64 {
  true  | _     => 0.0
  false | true  => 1.0
  false | false => 0.5
}

fn Body.feel_forces(edit self, drag: F64) {
  for joint, edit velocity in @velocities {
    if @is_foot[joint] { continue }
    velocity.y -= gravity * step_seconds
    if @pose[joint].y <= 0.0 { velocity.x *= 1.0 - floor_friction * step_seconds }
    velocity *= min(1.0 - drag * step_seconds, top_speed / velocity.length())
  }
}

fn Body.coast(edit self, seconds: F64) {
  before = replace(edit @pose, plus(@pose, @velocities, seconds))
  for _ in 0..most_sweeps {
    if @sweep() < settled_error { break }
  }

  @velocities = scaled(plus(@pose, before, -1.0), 1.0 / seconds)
}

// Gives each bar its length in turn, lifts the joints out of the floor, and returns the worst
// error.
fn Body.sweep(edit self) -> F64 {
  var worst = 0.0
  for rod in @rods {
    span = @pose[rod.to] - @pose[rod.from]
    length = span.length()
    excess = span * ((length - rod.length) / length)
    @pose[rod.from] += excess * rod.from_share
    @pose[rod.to] -= excess * rod.to_share
    worst = max(worst, (length - rod.length).abs())
  }

  for edit place in @pose {
    worst = max(worst, -place.y)
    place.y = max(place.y, 0.0)
  }

  worst
}
