// The claims say what each step does. These tests cover the floats, which say when and how far.
import /site/src/physics/film { rest_pose }

const thumb = Hand.pointer(1)

// Lets time pass in hundredths of a second.
fn pass(edit game: Game, time: Duration, is_slow: Bool = false) {
  for _ in 0..time.ms() / 10 { _ = game.tick(0.01, is_slow) }
}

fn hold_until(edit game: Game, bars: Int, is_slow: Bool = false) {
  game.take_hold(thumb)
  while game.turn.added < bars { pass(edit game, 10ms, is_slow: is_slow) }
}

// Order 1, with this piece just out of its box.
fn at_piece(piece: Int) -> Game {
  var game = Game(1)
  for _ in 0..piece {
    hold_until(edit game, 1)
    _ = game.let_go(thumb)
    pass(edit game, 2s)
    game.move_on()
  }

  game
}

fn is_upright(game: Game) -> Bool { game.pose() == rest_pose(game.frame().joints) }

test "each piece has its own pace, which Slower halves at no cost in points" {
  (piece, is_slow) = (each(0..7), each(false, true))
  beat = [2800ms, 2600ms, 2500ms, 2400ms, 2300ms, 2200ms, 2400ms][piece]
    * if is_slow { 2 } else { 1 }
  var game = at_piece(piece)
  game.take_hold(thumb)
  pass(edit game, beat - 20ms, is_slow: is_slow)
  expect game.turn.added == 0
  pass(edit game, 40ms, is_slow: is_slow)
  expect game.turn.added == 1

  hold_until(edit game, game.round.decisive, is_slow: is_slow)
  expect game.let_go(thumb)
  pass(edit game, 2s, is_slow: is_slow)
  expect game.evening.score() == 100
}

test "only the first two pieces wobble in the hand, and they do until they're rigid" {
  piece = each(0..7)
  var game = at_piece(piece)
  for bars in 1..=game.turn.bar_count {
    hold_until(edit game, bars)
    var has_wobbled = false
    for _ in 0..20 {
      pass(edit game, 100ms)
      if not is_upright(game) { has_wobbled = true }
    }

    expect has_wobbled == (piece < 2 and bars < game.round.decisive)
  }
}

test "a pause gives nothing away, since the frame keeps still" {
  var game = at_piece(each(0..7))
  hold_until(edit game, 1)
  pass(edit game, 1s)
  game.interrupt()
  pass(edit game, 500ms)
  for _ in 0..20 {
    pass(edit game, 100ms)
    expect is_upright(game)
  }
}

test "a frame that's let go too soon hangs, falls, and ends as the heap that's kept" {
  var game = at_piece(each(0..7))
  hold_until(edit game, game.round.decisive - 1)
  expect game.let_go(thumb)
  pass(edit game, 250ms)
  expect is_upright(game) and game.reaction() is none

  // Half a second into the fall, at 60 poses a second.
  pass(edit game, 560ms)
  expect game.pose() == game.round.collapses[game.turn.added].poses[29]
  expect game.reaction() == :folded and game.verdict() is none
  pass(edit game, 6s)
  expect game.verdict() == :folded and game.pose() == game.evening.finished[game.piece].pose
}
