// The parts of a frame that are already firm, each of which can only move as one piece.
import ./frame { Frame }
import ./rigidity { Bar }

// A grounded part is firm to the floor, so it can't move at all.
pub data Part { joints: List<Size>, is_grounded: Bool }

pub fn Part.holds(self, bar: Bar) -> Bool { @joints.has(bar.from) and @joints.has(bar.to) }

// The grounded part comes first, even if it's only the feet. A bar that's firm with nothing else
// isn't listed. This takes it that no three joints are in a line, other than feet.
pub fn firm_parts(frame: Frame) -> List<Part> {
  grounded = joints_of(frame).filter(joint => is_fixed(frame, joint))
  var parts: List<Part> = [Part { joints: grounded, is_grounded: true }]
  for bar in frame.bars {
    if parts.any(part => part.holds(bar)) { continue }
    joints = joints_of(frame).filter(joint => moves_with(frame, bar, joint))
    if joints.size > 2 { parts.push(Part { joints, is_grounded: false }) }
  }

  parts
}

fn joints_of(frame: Frame) -> List<Size> { List.filled_by(frame.joints.size, joint => Size(joint)) }

fn is_fixed(frame: Frame, joint: Size) -> Bool {
  frame.hinges.all(
    hinge => hinge.speeds[2 * joint].is_zero() and hinge.speeds[2 * joint + 1].is_zero()
  )
}

// A joint moves with a bar if it keeps its distance from both ends.
fn moves_with(frame: Frame, bar: Bar, joint: Size) -> Bool {
  not frame.is_stiffened_by(Bar { from: bar.from, to: joint })
    and not frame.is_stiffened_by(Bar { from: bar.to, to: joint })
}
