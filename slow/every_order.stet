// Deals every piece of every order that the page accepts, since nothing proves that dealing ends.
// It takes about an hour on four cores, so the gate leaves it out. Run it after a change to the
// furniture, the partner or the physics:
//
//     stet build slow/every_order.stet && tmp/every_order
import parallel
import /site/src/game/catalogue { designs }
import /site/src/game/evening { last_order }
import /site/src/game/round { deal }
import /site/src/physics/film { rest_pose }
import /site/src/physics/fold { Sway }
import /site/src/rules/firm { firm_parts }
import /site/src/rules/frame { Frame }

// A deal that never ended would show as a batch that's never reported.
fn main() -> u8 {
  var fault_count = 0
  for orders in List.filled_by(last_order, at => at + 1).chunks(2000) {
    for faults in parallel.map(orders, order => faults_in(order)) {
      for fault in faults { Console.print(fault) }
      fault_count += faults.size
    }

    Log.line("Dealt up to order {orders[orders.size - 1]}, with {fault_count} faults.")
  }

  if fault_count == 0 { 0 } else { 1 }
}

fn faults_in(order: Int) -> List<Text> {
  var faults = List<Text>()
  for piece in 0..designs.size {
    assembly = deal(order, piece).assembly
    for added, brace in assembly.braces {
      frame = assembly.stages[added]
      if frame.stands() { break }
      place = "Order {order}, piece {piece + 1}, after {added} bars"
      if not sways_visibly(frame) { faults.push("{place}: it hardly sways.") }
      if firm_parts(frame).any(part => part.holds(brace)) == frame.is_stiffened_by(brace) {
        faults.push("{place}: the shading misleads about the next bar.")
      }
    }
  }

  faults
}

fn sways_visibly(frame: Frame) -> Bool {
  (sway, rest) = (Sway(frame), rest_pose(frame.joints))
  [-0.5, 0.5].all(swing => {
    pose = sway.pose_at(swing)
    any joint in 0..rest.size { pose[joint].distance_to(rest[joint]) > 3.0 }
  })
}
