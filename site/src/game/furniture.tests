import random
import ./catalogue { designs }

test "each piece comes out of its box with the hinges that it was designed to have" (seed: u16) {
  var rng = random.new(seed)
  frames = designs.map(design => design.unpack(edit rng))
  expect frames.map(frame => Int(frame.hinges.size)) == [3, 4, 4, 4, 5, 7, 6]

  // None of the bars that it starts with is redundant.
  for frame in frames {
    expect frame.bars.size + frame.hinges.size == 2 * frame.joints.count(joint => not joint.is_foot)
  }
}

test "joints in a line are noticed, unless they're all feet" {
  feet: List<Joint> = [0, 10, 30].map(x => Joint { x, y: 0, is_foot: true })
  expect not has_three_in_line(feet + [Joint { x: 20, y: 20 }])
  expect has_three_in_line(feet + [Joint { x: 20, y: 20 }, Joint { x: 30, y: 30 }])
}
