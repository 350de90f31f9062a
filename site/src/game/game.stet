// The game in progress: the evening so far, and the piece in hand. Everything that has to agree is
// in this one value, so that no handler can put the parts out of step.
import /site/src/rules/assembly { Outcome, points }
import ./attempt { Attempt, beats_in }
import ./bookmark { Bookmark, Place }
import ./catalogue { designs }
import ./evening { Evening, Order, scores_alike }
import ./kit { Kit }
import ./round { deal }
import ./turn { Hand, Phase }

pub type Game {
  pub readonly evening: Evening,
  pub readonly attempt: Attempt,
  pub readonly is_over: Bool = false,
}
  // The piece in hand is the one that the order number brings, with its usual aids.
  claim identical(@attempt.kit.round, deal(@evening.order, @attempt.kit.piece))
    and @attempt.kit.aids == designs[@attempt.kit.piece].aids
  // Each piece is scored once and in its place, and only after it's been let go.
  claim @evening.finished.size == @attempt.kit.piece
    or @evening.finished.size == @attempt.kit.piece + 1
  claim every at, finished in @evening.finished { finished.is_of(deal(@evening.order, at)) }
  claim if @is_judged() {
    @is_let_go() and @evening.finished[@attempt.kit.piece].added == @attempt.turn.added
  }
  claim @is_judged() == @attempt.is_judged
  claim if @is_over { @evening.finished.size == designs.size }

  // Only time scores a piece or adds a bar, and only the player lets go or moves on.
  claim every method except [tick] { identical(@evening, old @evening) }
  claim every method except [tick, move_on] { @attempt.turn.added == old @attempt.turn.added }
  claim every method except [move_on] {
    @attempt.kit.piece == old @attempt.kit.piece and @is_over == old @is_over
  }
  claim every method except [let_go, move_on] { @is_let_go() == old @is_let_go() }
  claim every method except [replay, move_on] { @attempt.kit.replayed == old @attempt.kit.replayed }

  // No bar goes in after the release, so the bars that are scored are the ones that were in then.
  claim every method except [move_on] {
    if old @is_let_go() { identical(@attempt.turn, old @attempt.turn) }
  }

pub spec fn Game.is_let_go(self) -> Bool { @attempt.turn.phase == :released }

spec fn Game.is_judged(self) -> Bool { @evening.finished.size > @attempt.kit.piece }

pub fn Game.new(order: Order) -> Game {
  claim result.evening.order == order and result.evening.finished.is_empty()
  claim result.attempt.kit.piece == 0 and result.attempt.turn.is_fresh() and not result.is_over

  unpacked(Evening(order), 0)
}

fn unpacked(take evening: Evening, piece: Size) -> Game {
  proved require piece == evening.finished.size < designs.size
  proved require every at, finished in evening.finished { finished.is_of(deal(evening.order, at)) }

  attempt = Attempt(Kit(piece, designs[piece].aids, deal(evening.order, piece)))
  Game { evening, attempt }
}

spec fn Game.is_marked_by(self, bookmark: Bookmark) -> Bool {
  bookmark.order == @evening.order
    and bookmark.releases.size == @attempt.kit.piece + (if @is_let_go() { 1 } else { 0 })
    and (every at in 0..@attempt.kit.piece { bookmark.releases[at] == @evening.finished[at].added })
    and match bookmark.place {
      :in_hand(bars) => not @is_let_go() and bars == @attempt.turn.added
      :verdict | :receipt =>
        @is_let_go() and bookmark.releases[@attempt.kit.piece] == @attempt.turn.added
    }
    and @is_over == (bookmark.place == :receipt)
}

// A release is in the bookmark at once, though its verdict takes a second to come.
pub fn Game.bookmark(self) -> Bookmark {
  claim result.could_be_played() and @is_marked_by(result)

  var releases = @evening.finished[..@attempt.kit.piece].map(piece => piece.added)
  if @attempt.turn.phase != :released {
    return Bookmark { order: @evening.order, releases, place: :in_hand(@attempt.turn.added) }
  }

  releases.push(@attempt.turn.added)
  Bookmark { order: @evening.order, releases, place: if @is_over { :receipt } else { :verdict } }
}

pub fn Game.resume(bookmark: Bookmark) -> Game? {
  claim (result is not none) == bookmark.could_be_played()
  claim if result is some(game) {
    game.is_marked_by(bookmark)
      and game.is_judged() == game.is_let_go()
      and game.attempt.turn.progress == 0.0
      and if not game.is_let_go() {
        game.attempt.turn.phase
          == if game.attempt.turn.added > 0 { Phase.paused } else { Phase.ready }
      }
  }

  (piece, added, is_let_go) = match bookmark.place {
    :in_hand(bars) => (bookmark.releases.size, bars, false)
    :verdict | :receipt => {
      bars = try bookmark.releases.last()
      (bookmark.releases.size - 1, bars, true)
    }
  }

  is_over = bookmark.place == :receipt
  if piece >= designs.size or (is_over and piece + 1 < designs.size) { return none }

  var evening = Evening(bookmark.order)
  for at, bars in bookmark.releases[..piece] {
    earlier = deal(bookmark.order, at)
    if bars > earlier.assembly.braces.size { return none }
    evening.finish(earlier, bars)
  }

  round = deal(bookmark.order, piece)
  if added > round.assembly.braces.size { return none }
  if is_let_go { evening.finish(round, added) }
  Game { evening, attempt: Attempt.resumed(piece, round, added, is_let_go), is_over }
}

// The page never calls this. It puts `bookmark` and `resume` together, for the sake of its claims.
// Whenever a reload comes, the player is back at the same piece with the same bars in. It's been
// let go only if it was before, and then it's scored once. Every earlier piece is as it was left.
pub fn after_a_reload(before: Game) -> Game {
  claim result.evening.order == before.evening.order
    and result.attempt.kit.piece == before.attempt.kit.piece
  claim result.attempt.turn.added == before.attempt.turn.added and result.is_over == before.is_over
  claim result.attempt.turn.phase == match before.attempt.turn.phase {
    :released => Phase.released
    else => if before.attempt.turn.added > 0 { Phase.paused } else { Phase.ready }
  }

  claim result.verdict() == before.attempt.outcome()
  claim every at, piece in before.evening.finished {
    result.evening.finished.get(at) is some(same)
      and same.added == piece.added
      and same.outcome == piece.outcome
      and if piece.outcome == :folded { identical(same.pose, piece.pose) }
  }

  claim result.evening.score()
    == before.evening.score()
      + if before.verdict() is none and before.attempt.outcome() is some(outcome) {
        points(outcome)
      } else {
        0
      }

  back = Game.resume(before.bookmark())
  prove back is not none
  after = back else panic("a game's own bookmark could be played")
  spec count = before.evening.finished.size
  prove count <= after.evening.finished.size
  prove every at in 0..count {
    after.evening.finished[at].added == before.evening.finished[at].added
  }

  prove every at in 0..count {
    after.evening.finished[at].outcome == before.evening.finished[at].outcome
  }

  prove every at in 0..count {
    if before.evening.finished[at].outcome == :folded {
      identical(after.evening.finished[at].pose, before.evening.finished[at].pose)
    }
  }

  proof scores_alike(before.evening.finished, after.evening.finished[..count])
  after
}

pub fn Game.take_hold(edit self, take hand: Hand) {
  claim @attempt.turn.phase == match old @attempt.turn.phase {
    :ready | :paused => Phase.holding(hand)
    else => old @attempt.turn.phase
  }

  @attempt.take_hold(hand)
}

pub fn Game.interrupt(edit self) {
  claim @attempt.turn.phase
    == if (old @attempt.turn.phase) is :holding(_) { Phase.paused } else { old @attempt.turn.phase }

  @attempt.interrupt()
}

// Returns true if that ended the turn.
pub fn Game.let_go(edit self, hand: Hand) -> Bool {
  claim result
    == ((old @attempt.turn.phase) == :holding(hand) and not (old @attempt.turn).is_mere_click())
  claim @is_let_go() == (result or old @is_let_go())

  @attempt.let_go(hand)
}

// Returns true if a bar went in.
pub fn Game.tick(edit self, elapsed: F64, is_slow: Bool) -> Bool {
  claim @attempt.turn.phase == old @attempt.turn.phase
  claim @attempt.turn.added == old @attempt.turn.added + if result { 1 } else { 0 }
  claim result
    == (@attempt.turn.phase is :holding(_)
      and old @attempt.turn.added < @attempt.turn.bar_count
      and old @attempt.turn.progress + beats_in(elapsed, @attempt.kit.piece, is_slow) >= 1.0)

  // The verdict comes a second after the release, and only then does the score change.
  claim if @is_let_go() {
    identical(@attempt.seconds_alone, old @attempt.seconds_alone + elapsed)
  }

  claim @is_judged() == (old @is_judged() or @attempt.seconds_alone >= 1.0)
  claim @evening.score()
    == old @evening.score()
      + if @is_judged() and not old @is_judged() {
        points(@attempt.kit.round.assembly.let_go(@attempt.turn.added))
      } else {
        0
      }

  claim @evening.order == old @evening.order

  has_landed = @attempt.tick(elapsed, is_slow)
  if @attempt.is_judged and @evening.finished.size == @attempt.kit.piece {
    @evening.finish(@attempt.kit.round, @attempt.turn.added)
  }

  has_landed
}

pub fn Game.replay(edit self, number: Size) {
  require number <= @attempt.kit.round.assembly.braces.size
  claim @attempt.kit.replayed
    == if @is_judged() and (old @attempt.kit.replayed) != number { some(number) } else { none }

  @attempt.replay(number)
}

// The verdict that's gone into the score is the one that's shown.
pub fn Game.verdict(self) -> Outcome? {
  claim result == if @is_judged() { @attempt.outcome() } else { none }
  claim result == @attempt.verdict()

  @evening.finished.get(@attempt.kit.piece)?.outcome
}

// Goes on from a verdict, to the next piece or to the end.
pub fn Game.move_on(edit self) {
  claim if not old @is_judged() {
    identical(self, old self)
  } else if old @attempt.kit.piece + 1 < designs.size {
    @attempt.kit.piece == old @attempt.kit.piece + 1 and @attempt.turn.is_fresh() and not @is_over
  } else {
    identical(self, Game { ..old self, is_over: true })
  }

  if @verdict() is none { return }
  if @evening.is_complete() {
    @is_over = true
  } else {
    self = unpacked(@evening, @attempt.kit.piece + 1)
  }
}
