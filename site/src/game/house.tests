test "the workshop's order is never the evening's, even if that's the one that's drawn" {
  (order, next) = each((1, 2), (99_999, 1))
  var house = House(Game(order))
  house.practice(order)
  expect house.workshop?.order == next
  expect house.kit().frame().joints != house.game.attempt.kit.frame().joints
}

test "Another, or a change of piece, brings neither the evening's order nor the last one" {
  var house = House(Game(2))
  house.practice(1)
  house.choose(each(Choice.another, Choice.piece(3)), each(1, 2))
  expect house.workshop?.order == 3
}

test "a piece that's still to be let go can't be tried again" {
  var house = House(Game(1))
  house.try_again(each(0, 1, 7))
  expect house.workshop is none
}
