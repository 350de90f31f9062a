// A frame's exact hinges, turned into floats for the physics. Nothing here decides what stands.
import big { Integer }
import /site/src/rules/frame { Frame }
import /site/src/rules/hinge { Hinge }
import /site/src/rules/rigidity { Bar, Joint }
import ./film { place_of }
import ./point { Point }

// A velocity for each joint.
pub type Flow = List<Point>

// The flows are of length 1 and at right angles, and every motion of the frame is a blend of them.
pub type Slack { joints: List<Joint>, flows: List<Flow> }

pub fn Slack.new(frame: Frame) -> Slack {
  var flows = List<Flow>()
  for hinge in frame.hinges {
    var flow = flow_of(hinge)
    for other in flows { flow = plus(flow, other, -dot(flow, other)) }
    flows.push(scaled(flow, 1.0 / dot(flow, flow).sqrt()))
  }

  Slack { joints: frame.joints, flows }
}

// How squarely a new bar would stand in the way of the frame's motion. It's 0 for a redundant bar,
// and close to 0 for one that only just helps.
pub fn Slack.grip(self, bar: Bar) -> F64 {
  span = place_of(@joints[bar.to]) - place_of(@joints[bar.from])
  stretches = @flows.map(flow => span.dot(flow[bar.to] - flow[bar.from]) / span.length())
  stretches.sum(stretch => stretch * stretch).sqrt()
}

// A motion that uses every hinge, and lowers the frame's weight. Its fastest joint has speed 1.
pub fn Slack.lean(self) -> Flow {
  var lean = List.filled(@joints.size, Point {})
  for flow in @flows {
    is_rising = flow.sum(velocity => velocity.y) > 0.0
    lean = plus(lean, flow, if is_rising { -1.0 } else { 1.0 })
  }

  fastest = lean.map(velocity => velocity.length()).max() else 0.0
  if fastest > 0.0 { scaled(lean, 1.0 / fastest) } else { lean }
}

pub fn scaled(flow: [Point], factor: F64) -> Flow { flow.map(velocity => velocity * factor) }

pub fn plus(flow: [Point], other: [Point], factor: F64) -> Flow {
  List.filled_by(flow.size, joint => flow[joint] + other[joint] * factor)
}

fn dot(flow: [Point], other: [Point]) -> F64 {
  var total = 0.0
  for joint, velocity in flow { total += velocity.dot(other[joint]) }
  total
}

// The exact speeds may be huge, so each is taken as a multiple of the lead's.
fn flow_of(hinge: Hinge) -> Flow {
  lead = hinge.speeds[hinge.lead]
  hinge.speeds.chunks(2).map(pair => Point { x: ratio(pair[0], lead), y: ratio(pair[1], lead) })
}

fn ratio(speed: Integer, lead: Integer) -> F64 {
  speed.divide_to_float(lead) else panic("a hinge always moves its lead")
}
