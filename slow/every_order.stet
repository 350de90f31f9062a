// Deals every piece of every order that the page accepts, since nothing proves that dealing ends.
// It takes about an hour on four cores, so the gate leaves it out. Run it after a change to the
// furniture, the partner or the physics:
//
//     stet build slow/every_order.stet && tmp/every_order
import parallel
import random
import /site/src/game/catalogue { designs }
import /site/src/game/evening { last_order }
import /site/src/game/round { deal }
import /site/src/physics/film { Film, rest_pose }
import /site/src/physics/fold { Sway }
import /site/src/rules/firm { Part, firm_parts }
import /site/src/rules/frame { Frame }
import /site/src/rules/rigidity { Joint }
import /site/src/scene/framing { room_bounds, usual_room, widening_for }

// A deal that never ended would show as a batch that's never reported.
fn main() -> u8 {
  var fault_count = 0
  for orders in List.filled_by(last_order, at => at + 1).chunks(2000) {
    for faults in parallel.map(orders, order => faults_in(order)) {
      for fault in faults { Console.print(fault) }
      fault_count += faults.size
    }

    Log.line("Dealt up to order {orders[orders.size - 1]}, with {fault_count} faults.")
  }

  if fault_count == 0 { 0 } else { 1 }
}

fn faults_in(order: Int) -> List<Text> {
  var faults = List<Text>()
  for piece in 0..designs.size {
    round = deal(order, piece)
    var anywhere = scattered(round.assembly.stages[0])
    for added, film in round.collapses {
      (frame, brace) = (round.assembly.stages[added], round.assembly.braces[added])
      place = "Order {order}, piece {piece + 1}, after {added} bars"
      if not sways_visibly(frame) { faults.push("{place}: it hardly sways.") }
      if jolts_the_view(film) { faults.push("{place}: the view jumps as it falls.") }
      parts = firm_parts(frame)
      if parts.any(part => part.holds(brace)) == frame.is_stiffened_by(brace) {
        faults.push("{place}: the shading misleads about the next bar.")
      }

      if parts.any(part => bends(part, film)) { faults.push("{place}: a firm part bends.") }
      if anywhere.hinges.size != frame.hinges.size {
        faults.push("{place}: one of its wobbles is a fluke of where the joints are.")
      }

      anywhere = anywhere.with_bar(brace)
    }
  }

  faults
}

// The same bars, between joints that are too far apart and too random to line up in any way.
fn scattered(frame: Frame) -> Frame {
  var rng = random.new(1)
  var moved = Frame(frame.joints.map(joint => Joint {
    ..joint,
    x: rng.below(100_000),
    y: rng.below(100_000),
  }))

  for bar in frame.bars { moved = moved.with_bar(bar) }
  moved
}

fn bends(part: Part, film: Film) -> Bool {
  rest = film.pose_at(0)
  film.poses.any(pose => {
    any at, from in part.joints {
      part.joints[..at].any(to => {
        not pose[from].distance_to(pose[to]).is_near(rest[from].distance_to(rest[to]), 1.0)
      })
    }
  })
}

fn jolts_the_view(film: Film) -> Bool {
  widening = widening_for(film)
  var before = usual_room
  for steps in 0..=film.poses.size {
    now = room_bounds(film.pose_at(steps), widening, steps)
    moves = [now.left - before.left, now.right - before.right, now.top - before.top]
    if moves.any(distance => distance.abs() >= 3.0) { return true }
    before = now
  }

  false
}

fn sways_visibly(frame: Frame) -> Bool {
  (sway, rest) = (Sway(frame), rest_pose(frame.joints))
  [-0.5, 0.5].all(swing => {
    pose = sway.pose_at(swing)
    any joint in 0..rest.size { pose[joint].distance_to(rest[joint]) > 3.0 }
  })
}
