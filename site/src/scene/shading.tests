import /site/src/game/catalogue { designs }
import /site/src/game/round { deal }

test "a bar that doubles up on the wine rack has both its ends on shading" {
  // Bar 4 ends at a joint that two bars hold to the floor, though they make no triangle.
  assembly = deal(216, 5).assembly
  (frame, brace) = (assembly.stages[3], assembly.braces[3])
  expect assembly.role_of(4) == :doubled

  shaded = patches(firm_parts(frame)[0], designs[5].panels, frame)
  expect [brace.from, brace.to].all(joint => shaded.any(corners => corners.has(joint)))
}
