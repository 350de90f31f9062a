import /site/src/rules/samples { bar, square }

test "a bar starts in the partner's hand, and ends on its joints" {
  pose = rest_pose(square().joints)
  held = flight(bar(1, 3), pose, 200.0, 0.5)
  expect held.from.toward(held.to, 0.5).distance_to(held.hand) < 1e-6

  landed = flight(bar(1, 3), pose, 200.0, 1.0)
  expect landed.from.distance_to(pose[1]) < 1e-6 and landed.to.distance_to(pose[3]) < 1e-6
}

test "a hand holds the left upright, and goes with it" {
  var pose = rest_pose(square().joints)
  pose[3].x += 10.0
  expect handhold(square(), pose, 50.0) == Point { x: 5.0, y: 50.0 }
}
