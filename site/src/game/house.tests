test "the workshop's order is never the evening's, even if that's the one that's drawn" {
  (order, next) = each((1, 2), (99_999, 1))
  var house = House(Game(order))
  house.practice(order)
  expect house.workshop?.order == next
  expect house.kit().frame().joints != house.game.attempt.kit.frame().joints
}

test "nor does Another, or a change of piece, bring the evening's order or the last one" {
  var house = House(Game(2))
  house.practice(1)
  house.choose(each(Choice.another, Choice.piece(3)), each(1, 2))
  expect house.workshop?.order == 3
}

test "a piece that's still to be let go can't be tried again" {
  var house = House(Game(1))
  house.try_again(each(0, 1, 7))
  expect house.workshop is none
}

test "the receipt is later than the last verdict, which is later than the last piece in hand" {
  moments = [
    Bookmark { order: 1, releases: [1; 6], place: :in_hand(3) },
    Bookmark { order: 1, releases: [1; 7], place: :verdict },
    Bookmark { order: 1, releases: [1; 7], place: :receipt },
  ]
  (own, kept) = (each(0..3), each(0..3))
  expect moments[kept].is_later_than(moments[own]) == (kept > own)
}
