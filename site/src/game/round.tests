import /site/src/physics/film { rest_pose }
import /site/src/physics/fold { Sway }
import /site/src/physics/point { Point }
import /site/src/rules/firm { Part, firm_parts }
import /site/src/rules/frame { Frame }
import /site/src/rules/rigidity { Bar, Joint }
import ./evening { Order }

test "an order number always deals the same bars, and another deals others" {
  expect deal(7, 1).assembly.braces == deal(7, 1).assembly.braces
  expect deal(7, 1).assembly.braces != deal(8, 1).assembly.braces
}

test "every piece has decoys and spare bars, and no bar is laid twice" {
  set_time_limit(120s)
  round = deal(each(1..4), each(0..designs.size))
  finished = round.assembly.latest()
  expect round.decisive > round.assembly.stages[0].hinges.size
  expect round.assembly.braces.size - round.decisive is 3 | 4
  expect Set.of(finished.bars).size == finished.bars.size
}

test "a bar that doesn't help doubles up on a part that's firm by its own bars" {
  set_time_limit(120s)
  assembly = deal(each(4..7), each(0..designs.size)).assembly
  for added, brace in assembly.braces {
    frame = assembly.stages[added]
    parts = firm_parts(frame)
    expect parts.any(part => part.holds(brace)) == not frame.is_stiffened_by(brace)
    for part in parts { expect alone(frame, part).stands() }
  }
}

// Just this part's bars. Every other joint is pinned, and so is one bar of a part that's loose.
fn alone(frame: Frame, part: Part) -> Frame {
  bars = frame.bars.filter(bar => part.holds(bar))
  handle: List<Size> = if part.is_grounded { [] } else { [bars[0].from, bars[0].to] }
  var lone = Frame(List.filled_by(frame.joints.size, at => {
    joint = frame.joints[at]
    Joint { ..joint, is_foot: joint.is_foot or handle.has(at) or not part.joints.has(at) }
  }))

  for bar in bars { lone = lone.with_bar(bar) }
  lone
}

test "a collapse keeps every bar's length, and carries each firm part as one piece" {
  set_time_limit(120s)
  round = deal(each(7..10), each(0..designs.size))
  for added, film in round.collapses {
    frame = round.assembly.stages[added]
    (start, end) = (rest_pose(frame.joints), film.ending())
    for bar in frame.bars { expect change_in_length(bar, start, end) <= 0.05 }
    for part in firm_parts(frame) {
      for joint in part.joints {
        expect change_in_length(Bar { from: part.joints[0], to: joint }, start, end) < 1.0
      }
    }
  }
}

// These orders once drilled a piece so that a loose part happened to keep its shape for the first
// instant of a fall. Moving each joint by a fraction of a millimeter takes such a fluke away.
test "a frame has as many wobbles as it would with its joints a hair's breadth away" {
  (order, piece) = each((34199, 1), (91791, 1), (32517, 1), (61590, 4))
  for frame in deal(order, piece).assembly.stages {
    expect frame.hinges.size == jiggled(frame).hinges.size
  }
}

fn jiggled(frame: Frame) -> Frame {
  var rng = random.new(1)
  var moved = Frame(frame.joints.map(joint => Joint {
    ..joint,
    x: 10_000 * joint.x + rng.below(100),
    y: 10_000 * joint.y + rng.below(100),
  }))

  for bar in frame.bars { moved = moved.with_bar(bar) }
  moved
}

test "a part that keeps its shape only for an instant isn't shown as firm" {
  (order, piece) = each((34090, 0), (7653, 1), (77069, 5))
  round = deal(order, piece)
  for added, film in round.collapses {
    frame = round.assembly.stages[added]
    for part in firm_parts(frame) {
      for from in part.joints {
        for to in part.joints {
          expect change_in_length(Bar { from, to }, rest_pose(frame.joints), film.ending()) < 1.0
        }
      }
    }
  }
}

fn change_in_length(bar: Bar, start: [Point], end: [Point]) -> F64 {
  (start[bar.from].distance_to(start[bar.to]) - end[bar.from].distance_to(end[bar.to])).abs()
}

// The second piece's advice is to watch for the wobbling to stop, so a faint sway would mislead.
test "every frame that isn't rigid yet sways enough to see, each way" (order: Order) {
  set_time_limit(120s)
  for piece in 0..designs.size {
    round = deal(order, piece)
    for frame in round.assembly.stages[..round.decisive] {
      (sway, rest) = (Sway(frame), rest_pose(frame.joints))
      for swing in [-0.5, 0.5] {
        pose = sway.pose_at(swing)
        expect any joint in 0..rest.size { pose[joint].distance_to(rest[joint]) > 3.0 }
      }
    }
  }
}

// A shared link holds only an order number, so what that brings must never change.
test "an order brings the furniture, the bars and the falls that it always has" {
  set_time_limit(120s)
  expect [1, 2, 7, 60, 99_999].map(fingerprint)
    == [772597746, 269479896, 254506589, 264243291, 434957364]
}

fn fingerprint(order: Int) -> Int {
  var numbers = List<Int>()
  for piece in 0..designs.size {
    round = deal(order, piece)
    for joint in round.assembly.latest().joints { numbers.extend([joint.x, joint.y]) }
    for bar in round.assembly.latest().bars { numbers.extend([Int(bar.from), Int(bar.to)]) }
    for film in round.collapses {
      numbers.push(film.poses.size)
      for place in film.ending() {
        numbers.extend([place.x.to_int_clamped(), place.y.to_int_clamped()])
      }
    }
  }

  var total = 0
  for number in numbers { total = (31 * total + number).floor_mod(1_000_000_007) }
  total
}
