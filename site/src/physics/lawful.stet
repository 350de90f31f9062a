// What it means for a pose to be one that a frame allows, and for a fall to be a real one. This
// file only defines the words, and film.stet does the checking. Each has its own figures and its
// own geometry, so that a slip in one can't pass for the rule. Lengths are in centimeters.
import /site/src/rules/frame { Frame }
import /site/src/rules/rigidity { Bar, Joint }
import ./point { Point }

spec fn gap(from: Point, to: Point) -> F64 {
  ((to.x - from.x) * (to.x - from.x) + (to.y - from.y) * (to.y - from.y)).sqrt()
}

spec fn home(joint: Joint) -> Point { Point { x: F64(joint.x), y: F64(joint.y) } }

// Every joint is just where the frame has it.
pub spec fn is_at_rest(joints: [Joint], pose: [Point]) -> Bool {
  pose.size == joints.size and every at, joint in joints { identical(pose[at], home(joint)) }
}

// The feet haven't moved, nothing is below the floor, and every bar is within half a millimeter of
// its length.
pub spec fn is_lawful(joints: [Joint], bars: [Bar], pose: [Point]) -> Bool {
  pose.size == joints.size
    and (every at, joint in joints {
      if joint.is_foot { pose[at] == home(joint) } else { pose[at].y >= 0.0 }
    })
    and every bar in bars {
      bar.fits(joints)
        and gap(pose[bar.from], pose[bar.to])
          .is_near(gap(home(joints[bar.from]), home(joints[bar.to])), 0.05)
    }
}

// The frame is at rest, or somewhere that its bars let it go.
pub spec fn is_pose_of(frame: Frame, pose: [Point]) -> Bool {
  is_at_rest(frame.joints, pose) or is_lawful(frame.joints, frame.bars, pose)
}

// No joint jumps more than 15 centimeters.
pub spec fn is_small_step(before: [Point], after: [Point]) -> Bool {
  before.size == after.size and every at in 0..after.size { gap(before[at], after[at]) <= 15.0 }
}

// Some joint is at least 40 centimeters from where the frame has it.
pub spec fn has_fallen(joints: [Joint], pose: [Point]) -> Bool {
  pose.size == joints.size and any at in 0..pose.size { gap(pose[at], home(joints[at])) >= 40.0 }
}
