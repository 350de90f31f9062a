import ./round { deal }

test "the score adds up each piece's points, and a piece is kept as it was left" {
  // This round's decisive bar is its seventh.
  round = deal(1, 0)
  var evening = Evening(1)
  for added in [7, 9, 6] { evening.finish(round, added) }
  expect evening.score() == 100 + 35 + 0 and not evening.is_complete()

  upright = rest_pose(round.assembly.latest().joints)
  expect evening.finished.map(piece => piece.pose == upright) == [true, true, false]
}
