// Color over the parts of a frame that are firm.
import /site/src/game/furniture { Panel }
import /site/src/physics/film { Pose }
import /site/src/rules/firm { Part, firm_parts }
import /site/src/rules/frame { Frame }
import /site/src/rules/rigidity { Bar }
import ./shapes { polygon }

pub view Shading(panels: [Panel], frame: Frame, pose: Pose) {
  live areas = firm_parts(frame).map(part => (part.is_grounded, patches(part, panels, frame)))

  for at, (is_grounded, shapes) in @areas key at {
    <g class="firm" class.grounded={is_grounded}>
      for number, corners in shapes key number {
        <path d={polygon(corners.map(joint => pose[joint]))}/>
      }
    </g>
  }
}

// A part covers the panels that are wholly in it, and the triangles that its bars make.
fn patches(part: Part, panels: [Panel], frame: Frame) -> List<List<Size>> {
  var found = panels
    .map(panel => panel.corners)
    .filter(corners => corners.all(joint => part.joints.has(joint)))
  for k, c in part.joints {
    for j, b in part.joints[..k] {
      for a in part.joints[..j] {
        if is_triangle(frame, a, b, c) { found.push([a, b, c]) }
      }
    }
  }

  // A joint that's in neither is still held by two bars, so shade as if a third joined their ends.
  for joint in part.joints {
    if frame.joints[joint].is_foot or found.any(corners => corners.has(joint)) { continue }
    [a, b, ..] = part.joints.filter(end => are_joined(frame, joint, end))
      else panic("a part is rigid by its own bars")
    for c in part.joints {
      if are_joined(frame, a, c) and are_joined(frame, b, c) { found.push([a, b, c]) }
    }
  }

  found
}

fn is_triangle(frame: Frame, a: Size, b: Size, c: Size) -> Bool {
  are_joined(frame, a, b)
    and are_joined(frame, b, c)
    and are_joined(frame, a, c)
    and [a, b, c].any(joint => not frame.joints[joint].is_foot)
}

// The floor joins any two feet.
fn are_joined(frame: Frame, a: Size, b: Size) -> Bool {
  frame.bars.has(Bar { from: min(a, b), to: max(a, b) })
    or (frame.joints[a].is_foot and frame.joints[b].is_foot)
}
