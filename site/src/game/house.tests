test "the workshop's order is never the evening's, even if that's the one that's drawn" {
  (order, next) = each((1, 2), (99_999, 1))
  var house = House(Game(order))
  house.practice(order)
  expect house.workshop?.order == next
  expect house.attempt().frame().joints != house.game.attempt.frame().joints
}
