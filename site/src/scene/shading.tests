import random
import /site/src/game/catalogue { designs }
import /site/src/game/round { deal }
import /site/src/rules/firm { has_no_flukes }

test "a bar that doubles up on the wine rack has both its ends on shading" {
  // Bar 4 ends at a joint that two bars hold to the floor, though they make no triangle.
  assembly = deal(216, 5).assembly
  (frame, brace) = (assembly.stages[3], assembly.braces[3])
  expect assembly.role_of(4) == :doubled

  shaded = patches(firm_parts(frame)[0], designs[5].panels, frame)
  expect [brace.from, brace.to].all(joint => shaded.any(corners => corners.has(joint)))
}

test "a firm part's shading reaches all of its joints and no others, however it's braced" (
  seed: u16,
) {
  set_time_limit(120s)
  var rng = random.new(seed)
  design = designs[rng.below(designs.size)]
  var frame = design.unpack(edit rng)
  while not frame.stands() {
    to = rng.between(1, frame.joints.size - 1)
    frame = frame.with_bar(Bar { from: rng.below(to), to })
    if not has_no_flukes(frame) { continue }

    for part in firm_parts(frame) {
      shaded = patches(part, design.panels, frame)
      for at, joint in frame.joints {
        is_shaded = shaded.any(corners => corners.has(at))

        // A foot is firm even with nothing on it, and then there's nothing to shade.
        expect is_shaded == part.joints.has(at) or (joint.is_foot and not is_shaded)
      }
    }
  }
}
