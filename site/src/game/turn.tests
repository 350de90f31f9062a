const thumb = Hand.pointer(1)

fn held(beats: Int) -> Turn {
  var turn = Turn(3)
  turn.take_hold(thumb)
  for _ in 0..4 * beats { _ = turn.advance(0.25) }
  turn
}

test "a bar goes in at each beat until they run out" {
  expect List.filled_by(6, beats => Int(held(beats).added)) == [0, 1, 2, 3, 3, 3]
  expect not held(3).has_outstayed() and held(4).has_outstayed()
}

test "a second finger can't take over, or let go for the first" {
  var turn = held(1)
  turn.take_hold(:pointer(2))
  expect not turn.let_go(:pointer(2)) and not turn.let_go(:key("Space"))
  expect turn.let_go(thumb)
  expect not turn.let_go(thumb)
}

test "a click starts over, but a longer hold counts even before the first bar" {
  var turn = held(0)
  _ = turn.advance(0.1)
  expect not turn.let_go(thumb)
  expect turn.phase == :ready and turn.was_clicked and turn.progress == 0.0

  turn.take_hold(thumb)
  _ = turn.advance(0.2)
  expect turn.let_go(thumb)
}

test "an interrupted hold waits, and goes on from the bars that were in" {
  var turn = held(1)
  turn.interrupt()
  expect not turn.advance(5.0) and not turn.let_go(thumb)
  turn.take_hold(:key("Space"))
  expect turn.advance(1.0) and turn.added == 2
}

test "a quick click before the first bar isn't judged after a pause either" {
  var turn = held(0)
  _ = turn.advance(0.5)
  turn.interrupt()
  turn.take_hold(thumb)
  _ = turn.advance(0.05)
  expect not turn.let_go(thumb)
  expect turn.phase == :ready and turn.was_clicked
}
