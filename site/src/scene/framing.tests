// The claims say that every joint shows. These tests say how the view gets there.
import /site/src/game/catalogue { designs }
import /site/src/game/round { deal }

test "the view widens smoothly for a fall that would leave it, and for no other" {
  set_time_limit(120s)
  order = each(1..=60)
  for piece in 0..designs.size {
    for fall in deal(order, piece).collapses {
      widening = widening_for(fall)
      does_fit = fall.poses.all(pose => pose.all(joint => joint.x.abs() <= 186.0))
      var before = usual_room
      for steps in -1..=fall.poses.size + 60 {
        now = room_bounds(fall.pose_at(steps), widening, steps)
        if does_fit or steps <= 0 { expect now == usual_room }
        expect 0.0 <= now.right - before.right < 3.0
        expect now == Bounds { ..usual_room, left: -now.right, right: now.right }
        before = now
      }

      expect before.right < 290.0
    }
  }
}

fn lying_between(left: F64, right: F64) -> List<Point> { [Point { x: left }, Point { x: right }] }

test "a small picture stays as it was if it can, slides if that's enough, and otherwise stretches" {
  expect portrait_bounds(lying_between(-114.0, 114.0)).view_box() == "-126 -256 252 288"
  expect portrait_bounds(lying_between(-150.0, 26.0)).view_box() == "-162 -256 252 288"
  expect portrait_bounds(lying_between(-60.0, 240.0)).view_box() == "-72 -256 324 288"
  expect silhouette_bounds(lying_between(-120.0, 120.0)).view_box() == "-125 -235 250 245"
  expect silhouette_bounds(lying_between(-233.0, 26.0)).view_box() == "-238 -235 269 245"
}
