import /site/src/game/evening { Order }
import /site/src/game/round { Round, deal }
import /site/src/physics/film { rest_pose }
import ./framing { room_bounds, widening_for }

test "on the smallest phone, every number on any heap is in view" (order: Order) {
  set_time_limit(120s)
  expect_in_view(deal(order, order % 7))
}

test "a number is in view even if its bar ends up at the very edge" { expect_in_view(deal(27, 6)) }

fn expect_in_view(round: Round) {
  rest = rest_pose(round.assembly.stages[0].joints)
  for added, fall in round.collapses {
    (heap, braces) = (fall.ending(), round.assembly.braces[..added])
    view = room_bounds(heap, widening_for(fall), fall.poses.size)
    scale = enlargement(view.scale_in(320.0, 250.0))
    shares = shares_along(braces, rest, scale)
    wanted =
      List.filled_by(added, at => heap[braces[at].from].toward(heap[braces[at].to], shares[at]))
    for place in places_for(wanted, scale, view) {
      radius = tag_radius * scale
      expect view.left <= place.x - radius and place.x + radius <= view.right
      expect view.bottom <= place.y - radius and place.y + radius <= view.top
    }
  }
}

test "tags that are wanted in one place are stacked, and one that has room stays put" {
  (here, there) = (Point { x: 0.0, y: 5.0 }, Point { x: 20.0, y: 5.0 })
  expect kept_apart([here, here, there, here], 20.0)
    == [here, Point { x: 0.0, y: 25.0 }, there, Point { x: 0.0, y: 45.0 }]
}
