// The game in progress: the evening so far, the piece in hand, and how it's drawn. Everything that
// has to agree is in this one value, so that no handler can put the parts out of step.
import math { pi }
import /site/src/physics/film { Pose }
import /site/src/physics/fold { Sway, poses_a_second }
import /site/src/physics/lawful { is_at_rest, is_pose_of }
import /site/src/rules/assembly { Outcome, points }
import /site/src/rules/frame { Frame }
import ./bookmark { Bookmark, Place }
import ./catalogue { designs }
import ./evening { Evening, Order, scores_alike }
import ./round { Round, deal }
import ./turn { Hand, Phase, Turn }

// Seconds after letting go. A frame hangs for a moment, then the couple react, then it's scored.
const suspense = 0.3
const reaction_delay = 0.6
const verdict_delay = 1.0

// By then, any fall is over.
const long_after = 60.0

pub type Game {
  pub readonly evening: Evening,
  pub readonly piece: Size,
  pub readonly round: Round,
  pub readonly turn: Turn,
  // After the verdict, the player can look at the frame as it was after any bar.
  pub readonly replayed: Size? = none,
  pub readonly is_over: Bool = false,
  // `swing` is how far the frame is leaning along its hinges, from -1 to 1.
  sway: Sway,
  swing: F64 = 0.0,
  // Seconds since the evening began, and since the player let go.
  seconds: F64 = 0.0,
  seconds_alone: F64 = 0.0,
}
  // The piece in hand is the one that the order number brings.
  claim @piece < designs.size and identical(@round, deal(@evening.order, @piece))
  claim @turn.bar_count == @round.assembly.braces.size
  // Each piece is scored once and in its place, and only after it's been let go.
  claim @evening.finished.size == @piece or @evening.finished.size == @piece + 1
  claim every at, finished in @evening.finished { finished.is_of(deal(@evening.order, at)) }
  claim if @is_judged() {
    @is_let_go() and @evening.finished[@piece].added == @turn.added
  }
  claim if not @is_let_go() { @seconds_alone == 0.0 }
  // Nothing is replayed before the verdict, when it would give the answer away.
  claim if @replayed is some(number) { @is_judged() and number <= @round.assembly.braces.size }
  claim @sway.is_of(@round.assembly.stages[@replayed else @turn.added])
  claim if @is_over { @evening.finished.size == designs.size }

  // Only time scores a piece or adds a bar, and only the player lets go or moves on.
  claim every method except [tick] { identical(@evening, old @evening) }
  claim every method except [tick, move_on] { @turn.added == old @turn.added }
  claim every method except [move_on] { @piece == old @piece and @is_over == old @is_over }
  claim every method except [let_go, move_on] { @is_let_go() == old @is_let_go() }
  claim every method except [replay, move_on] { @replayed == old @replayed }

  // No bar goes in after the release, so the bars that are scored are the ones that were in then.
  claim every method except [move_on] {
    if old @is_let_go() { identical(@turn, old @turn) }
  }

spec fn Game.is_let_go(self) -> Bool { @turn.phase == :released }

spec fn Game.is_judged(self) -> Bool { @evening.finished.size > @piece }

pub fn Game.new(order: Order) -> Game {
  claim result.evening.order == order and result.evening.finished.is_empty()
  claim result.piece == 0 and result.turn.is_fresh() and not result.is_over

  unpacked(Evening(order), 0)
}

fn unpacked(take evening: Evening, piece: Size) -> Game {
  proved require piece == evening.finished.size < designs.size
  proved require every at, finished in evening.finished { finished.is_of(deal(evening.order, at)) }

  round = deal(evening.order, piece)
  (turn, sway) = (Turn(round.assembly.braces.size), Sway(round.assembly.stages[0]))
  Game { evening, piece, round, turn, sway }
}

spec fn Game.is_marked_by(self, bookmark: Bookmark) -> Bool {
  bookmark.order == @evening.order
    and bookmark.releases.size == @piece + (if @is_let_go() { 1 } else { 0 })
    and (every at in 0..@piece { bookmark.releases[at] == @evening.finished[at].added })
    and match bookmark.place {
      :in_hand(bars) => not @is_let_go() and bars == @turn.added
      :verdict | :receipt => @is_let_go() and bookmark.releases[@piece] == @turn.added
    }
    and @is_over == (bookmark.place == :receipt)
}

// A release is in the bookmark at once, though its verdict takes a second to come.
pub fn Game.bookmark(self) -> Bookmark {
  claim result.could_be_played() and @is_marked_by(result)

  var releases = @evening.finished[..@piece].map(piece => piece.added)
  if @turn.phase != :released {
    return Bookmark { order: @evening.order, releases, place: :in_hand(@turn.added) }
  }

  releases.push(@turn.added)
  Bookmark { order: @evening.order, releases, place: if @is_over { :receipt } else { :verdict } }
}

pub fn Game.resume(bookmark: Bookmark) -> Game? {
  claim (result is not none) == bookmark.could_be_played()
  claim if result is some(game) {
    game.is_marked_by(bookmark)
      and game.is_judged() == game.is_let_go()
      and game.turn.progress == 0.0
      and if not game.is_let_go() {
        game.turn.phase == if game.turn.added > 0 { Phase.paused } else { Phase.ready }
      }
  }

  (piece, added, is_let_go) = match bookmark.place {
    :in_hand(bars) => (bookmark.releases.size, bars, false)
    :verdict | :receipt => {
      bars = try bookmark.releases.last()
      (bookmark.releases.size - 1, bars, true)
    }
  }

  is_over = bookmark.place == :receipt
  if piece >= designs.size or (is_over and piece + 1 < designs.size) { return none }

  var evening = Evening(bookmark.order)
  for at, bars in bookmark.releases[..piece] {
    earlier = deal(bookmark.order, at)
    if bars > earlier.assembly.braces.size { return none }
    evening.finish(earlier, bars)
  }

  round = deal(bookmark.order, piece)
  if added > round.assembly.braces.size { return none }
  if is_let_go { evening.finish(round, added) }
  turn = Turn.resumed(round.assembly.braces.size, added, is_let_go)
  sway = Sway(round.assembly.stages[added])
  seconds_alone = if is_let_go { long_after } else { 0.0 }
  Game { evening, piece, round, turn, is_over, sway, seconds_alone }
}

// Whenever a reload comes, the player is back at the same piece with the same bars in. It's been
// let go only if it was before, and then it's scored once. Every earlier piece is as it was left.
pub fn after_a_reload(before: Game) -> Game {
  claim result.evening.order == before.evening.order and result.piece == before.piece
  claim result.turn.added == before.turn.added and result.is_over == before.is_over
  claim result.turn.phase == match before.turn.phase {
    :released => Phase.released
    else => if before.turn.added > 0 { Phase.paused } else { Phase.ready }
  }

  claim result.verdict() == before.outcome()
  claim every at, piece in before.evening.finished {
    result.evening.finished.get(at) is some(same)
      and same.added == piece.added
      and same.outcome == piece.outcome
      and if piece.outcome == :folded { identical(same.pose, piece.pose) }
  }

  claim result.evening.score()
    == before.evening.score()
      + if before.verdict() is none and before.outcome() is some(outcome) {
        points(outcome)
      } else {
        0
      }

  back = Game.resume(before.bookmark())
  prove back is not none
  after = back else panic("a game's own bookmark could be played")
  prove every at, piece in before.evening.finished {
    if piece.outcome == :folded { piece.added < deal(before.evening.order, at).decisive }
  }

  proof scores_alike(
    before.evening.finished,
    after.evening.finished[..before.evening.finished.size],
  )
  after
}

pub fn Game.bars_shown(self) -> Size { @replayed else @turn.added }

// The frame that's drawn has just the bars that have gone in, or those up to the one that's
// replayed.
pub fn Game.frame(self) -> read Frame {
  spec start = @round.assembly.stages[0]
  claim result.joints == start.joints
  claim result.bars == start.bars + @round.assembly.braces[..(@replayed else @turn.added)]

  @round.assembly.stages[@bars_shown()]
}

// These are all the same outcome, as the frame, the couple and the leaflet each come to show it.
pub fn Game.outcome(self) -> Outcome? {
  claim (result is not none) == @is_let_go()
  claim if result is some(outcome) { outcome == @round.assembly.let_go(@turn.added) }

  if @turn.phase == :released { @round.assembly.let_go(@turn.added) } else { none }
}

pub fn Game.reaction(self) -> Outcome? {
  claim result is none or result == @outcome()

  if @seconds_alone >= reaction_delay and @replayed is none { @outcome() } else { none }
}

pub fn Game.verdict(self) -> Outcome? {
  claim result == if @is_judged() { @outcome() } else { none }

  @evening.finished.get(@piece)?.outcome
}

pub fn Game.pose(self) -> Pose {
  claim is_pose_of(@frame(), result)
  claim if @frame().stands() { is_at_rest(@frame().joints, result) }

  // A frame that's let go too soon does fall, and plays the film of its own collapse.
  claim if @outcome() == :folded and @replayed is none and @seconds_alone >= suspense {
    identical(result, @round.collapses[@turn.added].pose_at(@steps_fallen()))
  }

  is_falling = @outcome() == :folded and @seconds_alone >= suspense and @replayed is none
  if not is_falling { return @sway.pose_at(@swing) }
  @round.collapses[@turn.added].pose_at(@steps_fallen())
}

pub fn Game.steps_fallen(self) -> Int {
  ((@seconds_alone - suspense) * F64(poses_a_second)).to_int_clamped()
}

pub fn Game.take_hold(edit self, take hand: Hand) {
  claim @turn.phase == match old @turn.phase {
    :ready | :paused => Phase.holding(hand)
    else => old @turn.phase
  }

  @turn.take_hold(hand)
}

pub fn Game.interrupt(edit self) {
  claim @turn.phase == if (old @turn.phase) is :holding(_) { Phase.paused } else { old @turn.phase }

  @turn.interrupt()
}

// Returns true if that ended the turn.
pub fn Game.let_go(edit self, hand: Hand) -> Bool {
  claim result == ((old @turn.phase) == :holding(hand) and not (old @turn).is_mere_click())
  claim @is_let_go() == (result or old @is_let_go())

  @turn.let_go(hand)
}

// Returns true if a bar went in.
pub fn Game.tick(edit self, elapsed: F64, is_slow: Bool) -> Bool {
  claim @turn.phase == old @turn.phase
  claim @turn.added == old @turn.added + if result { 1 } else { 0 }
  claim result
    == (@turn.phase is :holding(_)
      and old @turn.added < @turn.bar_count
      and old @turn.progress + beats_in(elapsed, @piece, is_slow) >= 1.0)

  // The verdict comes a second after the release, and only then does the score change.
  claim if @is_let_go() { identical(@seconds_alone, old @seconds_alone + elapsed) }
  claim @is_judged() == (old @is_judged() or @seconds_alone >= 1.0)
  claim @evening.score()
    == old @evening.score()
      + if @is_judged() and not old @is_judged() {
        points(@round.assembly.let_go(@turn.added))
      } else {
        0
      }

  claim @evening.order == old @evening.order

  if @turn.phase == :released {
    @seconds_alone += elapsed
    if @verdict() is none and @seconds_alone >= verdict_delay {
      @evening.finish(@round, @turn.added)
    }
  }

  has_landed = @turn.advance(beats_in(elapsed, @piece, is_slow))
  if has_landed { @sway = Sway(@round.assembly.stages[@turn.added]) }
  @seconds += elapsed
  wanted = @wanted_swing()
  @swing += (wanted - @swing) * min(16.0 * elapsed, 1.0)
  has_landed
}

fn beats_in(seconds: F64, piece: Size, is_slow: Bool) -> F64 {
  seconds / (F64(designs[piece].beat.ms()) / 1000.0 * if is_slow { 2.0 } else { 1.0 })
}

// In hand, a wobble dies down as each bar lands, so that the bar meets its joints.
fn Game.wanted_swing(self) -> F64 {
  match @turn.phase {
    _ if @turn.phase == :ready or @replayed is not none => (2.4 * @seconds).sin()
    :holding(_) if designs[@piece].help.wobbles_in_hand =>
      0.7 * (pi * @turn.progress).sin() * (4.0 * pi * @turn.progress).sin()
    else => 0.0
  }
}

// Choosing the same bar again goes back to how the frame was left.
pub fn Game.replay(edit self, number: Size) {
  require number <= @round.assembly.braces.size
  claim @replayed == if @is_judged() and (old @replayed) != number { some(number) } else { none }

  if @verdict() is none { return }
  @replayed = if @replayed == number { none } else { number }
  @sway = Sway(@round.assembly.stages[@replayed else @turn.added])
}

// Goes on from a verdict, to the next piece or to the end.
pub fn Game.move_on(edit self) {
  claim if not old @is_judged() {
    identical(self, old self)
  } else if old @piece + 1 < designs.size {
    @piece == old @piece + 1 and @turn.is_fresh() and not @is_over
  } else {
    identical(self, Game { ..old self, is_over: true })
  }

  if @verdict() is none { return }
  if @evening.is_complete() { @is_over = true } else { self = unpacked(@evening, @piece + 1) }
}
