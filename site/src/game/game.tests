// The claims say what each step does. These tests cover the floats, which say when and how far.
import json
import random
import /site/src/physics/film { rest_pose }

const thumb = Hand.pointer(1)

// Lets time pass in hundredths of a second.
fn pass(edit game: Game, time: Duration, is_slow: Bool = false) {
  for _ in 0..time.ms() / 10 { _ = game.tick(0.01, is_slow) }
}

fn hold_until(edit game: Game, bars: Int, is_slow: Bool = false) {
  game.take_hold(thumb)
  while game.attempt.turn.added < bars { pass(edit game, 10ms, is_slow: is_slow) }
}

// Order 1, with this piece just out of its box.
fn at_piece(piece: Int) -> Game {
  var game = Game(1)
  for _ in 0..piece {
    hold_until(edit game, 1)
    _ = game.let_go(thumb)
    pass(edit game, 2s)
    game.move_on()
  }

  game
}

fn is_upright(game: Game) -> Bool {
  game.attempt.pose() == rest_pose(game.attempt.kit.frame().joints)
}

test "each piece has its own pace, which Slower halves at no cost in points" {
  (piece, is_slow) = (each(0..7), each(false, true))
  beat = [2800ms, 2600ms, 2500ms, 2400ms, 2300ms, 2200ms, 2400ms][piece]
    * if is_slow { 2 } else { 1 }
  var game = at_piece(piece)
  game.take_hold(thumb)
  pass(edit game, beat - 20ms, is_slow: is_slow)
  expect game.attempt.turn.added == 0
  pass(edit game, 40ms, is_slow: is_slow)
  expect game.attempt.turn.added == 1

  hold_until(edit game, game.attempt.kit.round.decisive, is_slow: is_slow)
  expect game.let_go(thumb)
  pass(edit game, 2s, is_slow: is_slow)
  expect game.evening.score() == 100
}

test "only the first two pieces wobble in the hand, and they do until they're rigid" {
  piece = each(0..7)
  var game = at_piece(piece)
  for bars in 1..=game.attempt.turn.bar_count {
    hold_until(edit game, bars)
    var has_wobbled = false
    for _ in 0..20 {
      pass(edit game, 100ms)
      if not is_upright(game) { has_wobbled = true }
    }

    expect has_wobbled == (piece < 2 and bars < game.attempt.kit.round.decisive)
  }
}

test "a pause gives nothing away, since the frame keeps still" {
  var game = at_piece(each(0..7))
  hold_until(edit game, 1)
  pass(edit game, 1s)
  game.interrupt()
  pass(edit game, 500ms)
  for _ in 0..20 {
    pass(edit game, 100ms)
    expect is_upright(game)
  }
}

test "a frame that's let go too soon hangs, falls, and ends as the heap that's kept" {
  var game = at_piece(each(0..7))
  hold_until(edit game, game.attempt.kit.round.decisive - 1)
  expect game.let_go(thumb)
  pass(edit game, 250ms)
  expect is_upright(game) and game.attempt.reaction() is none

  // Half a second into the fall, at 60 poses a second.
  pass(edit game, 560ms)
  expect game.attempt.pose() == game.attempt.kit.round.collapses[game.attempt.turn.added].poses[29]
  expect game.attempt.reaction() == :folded and game.verdict() is none
  pass(edit game, 6s)
  expect game.verdict() == :folded
    and game.attempt.pose() == game.evening.finished[game.attempt.kit.piece].pose
}

// What a reload does, from the text that's kept to the game that comes back.
fn reloaded(game: Game) -> Game {
  bookmark = json.decode<Bookmark>(json.encode(game.bookmark())) catch _ {
    panic("it's unreadable")
  }

  Game.resume(bookmark) else panic("it was played")
}

// Reloads at each step whose number is in `reloads`. A step is a moment between two things that
// happen: before a hold, in the middle of it, just after letting go, and after the verdict.
fn played(order: Order, holds: [Int], reloads: [Bool]) -> Game {
  var game = Game(order)
  for piece, bars in holds {
    if reloads[4 * piece] { game = reloaded(game) }
    hold_until(edit game, bars)
    pass(edit game, 1s)
    if reloads[4 * piece + 1] { game = reloaded(game) }
    game.take_hold(thumb)
    pass(edit game, 500ms)
    expect game.let_go(thumb)
    if reloads[4 * piece + 2] { game = reloaded(game) }
    pass(edit game, 1100ms)
    if reloads[4 * piece + 3] { game = reloaded(game) }
    game.move_on()
  }

  game
}

test "wherever reloads come, the same releases bring the same verdicts, heaps and total" {
  set_time_limit(120s)
  var rng = random.new(each(1..=6))
  order: Order = 1 + rng.below(99_999)
  holds = List.filled_by(7, piece => rng.between(0, deal(order, piece).assembly.braces.size))
  straight = played(order, holds, [false; 28])
  broken = reloaded(played(order, holds, List.filled_by(28, _ => rng.chance(0.5))))
  expect broken.evening == straight.evening and broken.is_over
  expect broken.evening.finished.map(piece => Int(piece.added)) == holds
}

test "a frame that was falling comes back as its heap" {
  var game = at_piece(each(0..7))
  hold_until(edit game, 2)
  expect game.let_go(thumb)
  game = reloaded(game)
  expect game.attempt.reaction() == :folded
    and game.attempt.pose() == game.attempt.kit.round.collapses[2].ending()
}

// Order 1's wardrobe has 10 bars to add.
test "a bookmark that couldn't have been played brings nothing back" {
  can_resume = [
    Bookmark { order: 1, releases: [], place: :in_hand(10) },
    Bookmark { order: 1, releases: [10], place: :verdict },
    Bookmark { order: 1, releases: [0; 7], place: :receipt },
    Bookmark { order: 1, releases: [], place: :in_hand(11) },
    Bookmark { order: 1, releases: [11], place: :verdict },
    Bookmark { order: 1, releases: [11], place: :in_hand(0) },
    Bookmark { order: 1, releases: [], place: :verdict },
    Bookmark { order: 1, releases: [0; 6], place: :receipt },
    Bookmark { order: 1, releases: [0; 7], place: :in_hand(0) },
    Bookmark { order: 1, releases: [0; 8], place: :receipt },
  ].map(bookmark => Game.resume(bookmark) is not none)
  expect can_resume == [true, true, true, false, false, false, false, false, false, false]
}
