// The parts of a frame that are already firm, each of which can only move as one piece.
import ./frame { Frame }
import ./rigidity { Bar, Joint, is_rigid }

// A grounded part is firm to the floor, so it can't move at all.
pub data Part { joints: List<Size>, is_grounded: Bool }

pub fn Part.holds(self, bar: Bar) -> Bool { @joints.has(bar.from) and @joints.has(bar.to) }

// The grounded part comes first, even if it's only the feet. A bar that's firm with nothing else
// isn't listed. This looks only at how the frame starts to move, so see `has_no_flukes`.
pub fn firm_parts(frame: Frame) -> List<Part> {
  grounded = joints_of(frame).filter(joint => is_fixed(frame, joint))
  var parts: List<Part> = [Part { joints: grounded, is_grounded: true }]
  for bar in frame.bars {
    if parts.any(part => part.holds(bar)) { continue }
    joints = joints_of(frame).filter(joint => moves_with(frame, bar, joint))
    if joints.size > 2 { parts.push(Part { joints, is_grounded: false }) }
  }

  parts
}

// A loose part can keep its shape for the first instant of a motion by a fluke of where its joints
// are, as when it stands on three legs that point at one spot. It would pass for firm, and a bar
// across it for redundant. A part that's rigid by its own bars keeps its shape however far it goes.
pub fn has_no_flukes(frame: Frame) -> Bool {
  claim result
    == every part in firm_parts(frame) { is_rigid(part.joints_alone(frame), part.own_bars(frame)) }

  firm_parts(frame).all(part => part.alone(frame).stands())
}

fn Part.alone(self, frame: Frame) -> Frame {
  claim result.joints == @joints_alone(frame) and result.bars == @own_bars(frame)

  var alone = Frame(@joints_alone(frame))
  for bar in @own_bars(frame) { alone = alone.with_bar(bar) }
  alone
}

fn Part.own_bars(self, frame: Frame) -> List<Bar> { frame.bars.filter(bar => @holds(bar)) }

// A grounded part is held by its feet, and any other by one of its bars. The joints that aren't in
// it are pinned too, since none of its bars reach them.
fn Part.joints_alone(self, frame: Frame) -> List<Joint> {
  handle = @own_bars(frame).first()
  List.filled_by(frame.joints.size, at => {
    joint = frame.joints[at]
    is_held = if @is_grounded { joint.is_foot } else { handle?.from == at or handle?.to == at }
    Joint { ..joint, is_foot: is_held or not @joints.has(at) }
  })
}

fn joints_of(frame: Frame) -> List<Size> { List.filled_by(frame.joints.size, joint => Size(joint)) }

fn is_fixed(frame: Frame, joint: Size) -> Bool {
  frame.hinges.all(
    hinge => hinge.speeds[2 * joint].is_zero() and hinge.speeds[2 * joint + 1].is_zero()
  )
}

// A joint moves with a bar if it keeps its distance from both ends.
fn moves_with(frame: Frame, bar: Bar, joint: Size) -> Bool {
  not frame.is_stiffened_by(Bar { from: bar.from, to: joint })
    and not frame.is_stiffened_by(Bar { from: bar.to, to: joint })
}
