import /site/src/rules/samples { bar, square, tower }

fn fallen(frame: Frame) -> Film { collapse(frame) else panic("the fall should come to rest") }

test "a square falls all the way to the floor" {
  film = fallen(square())
  expect film.ending().all(place => place.y < 1.0)
}

test "a tower that's braced downstairs folds only upstairs" {
  frame = tower().with_bar(bar(0, 2))
  (start, film) = (rest_pose(frame.joints), fallen(frame))
  for pose in film.poses {
    for joint in 0..4 { expect pose[joint].distance_to(start[joint]) < 0.2 }
  }

  expect film.travel() > 100.0
}

test "a frame that stands doesn't move under the same physics" {
  expect fallen(tower().with_bar(bar(0, 2)).with_bar(bar(3, 4))).travel() < 0.2
}

test "a square sways as far each way, and passes through its rest" {
  sway = Sway(square())
  expect sway.pose_at(0.0) == rest_pose(square().joints)
  (one_way, other_way) = (sway.pose_at(1.0)[3].x, sway.pose_at(-1.0)[3].x)
  expect one_way.abs().is_near(9.0, 0.1) and other_way.is_near(-one_way, 0.1)
}
