import /site/src/rules/samples { bar, square, tower }

test "a diagonal grips a square by half, since it meets one of two sliding joints at 45 degrees" {
  expect Slack(square()).grip(bar(0, 2)).is_near(0.5, 1e-9)
}

test "a redundant bar has no grip" {
  expect Slack(tower().with_bar(bar(0, 2))).grip(bar(1, 3)) < 1e-9
}

test "a square leans sideways, and a braced one doesn't lean at all" {
  expect Slack(square()).lean().map(velocity => (velocity.x.abs(), velocity.y.abs()))
    == [(0.0, 0.0), (0.0, 0.0), (1.0, 0.0), (1.0, 0.0)]
  expect Slack(square().with_bar(bar(0, 2))).lean().all(velocity => velocity.length() == 0.0)
}
