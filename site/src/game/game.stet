// The game in progress: the evening so far, the piece in hand, and how it's drawn. Everything that
// has to agree is in this one value, so that no handler can put the parts out of step.
import math { pi }
import /site/src/physics/film { Pose }
import /site/src/physics/fold { Sway, poses_a_second }
import /site/src/physics/lawful { is_at_rest, is_pose_of }
import /site/src/rules/assembly { Outcome, points }
import /site/src/rules/frame { Frame }
import ./catalogue { designs }
import ./evening { Evening, Order }
import ./round { Round, deal }
import ./turn { Hand, Turn }

// Seconds after letting go. A frame hangs for a moment, then the couple react, then it's scored.
const suspense = 0.3
const reaction_delay = 0.6
const verdict_delay = 1.0

pub type Game {
  pub readonly evening: Evening,
  pub readonly piece: Size,
  pub readonly round: Round,
  pub readonly turn: Turn,
  // After the verdict, the player can look at the frame as it was after any bar.
  pub readonly replayed: Size? = none,
  pub readonly is_over: Bool = false,
  // `swing` is how far the frame is leaning along its hinges, from -1 to 1.
  pub readonly sway: Sway,
  pub readonly swing: F64 = 0.0,
  // Seconds since the evening began, and since the player let go.
  seconds: F64 = 0.0,
  pub readonly seconds_alone: F64 = 0.0,
}
  // The piece in hand is the one that the order number brings.
  claim @piece < designs.size and identical(@round, deal(@evening.order, @piece))
  claim @turn.bar_count == @round.assembly.braces.size
  // Each piece is scored once and in its place, and only after it's been let go.
  claim @evening.finished.size == @piece or @evening.finished.size == @piece + 1
  claim every at, finished in @evening.finished { finished.is_of(deal(@evening.order, at)) }
  claim if @evening.finished.size > @piece {
    @turn.phase == :released and @evening.finished[@piece].added == @turn.added
  }
  // Nothing is replayed before the verdict, when it would give the answer away.
  claim if @replayed is some(number) {
    @evening.finished.size > @piece and number <= @round.assembly.braces.size
  }
  claim @sway.is_of(@round.assembly.stages[@replayed else @turn.added])
  claim if @is_over { @evening.finished.size == designs.size }

pub fn Game.new(order: Order) -> Game {
  claim result.evening.order == order and result.evening.finished.is_empty()
  claim result.piece == 0 and result.turn.is_fresh()

  unpacked(Evening(order), 0)
}

fn unpacked(take evening: Evening, piece: Size) -> Game {
  proved require piece == evening.finished.size < designs.size
  proved require every at, finished in evening.finished { finished.is_of(deal(evening.order, at)) }

  round = deal(evening.order, piece)
  (turn, sway) = (Turn(round.assembly.braces.size), Sway(round.assembly.stages[0]))
  Game { evening, piece, round, turn, sway }
}

pub fn Game.bars_shown(self) -> Size { @replayed else @turn.added }

pub fn Game.frame(self) -> read Frame { @round.assembly.stages[@bars_shown()] }

pub fn Game.outcome(self) -> Outcome? {
  if @turn.phase == :released { @round.assembly.let_go(@turn.added) } else { none }
}

pub fn Game.reaction(self) -> Outcome? {
  if @seconds_alone >= reaction_delay and @replayed is none { @outcome() } else { none }
}

pub fn Game.verdict(self) -> Outcome? {
  claim if result is not none { result == @outcome() }

  @evening.finished.get(@piece)?.outcome
}

pub fn Game.pose(self) -> Pose {
  claim is_pose_of(@frame(), result)
  claim if @frame().stands() { is_at_rest(@frame().joints, result) }

  is_falling = @outcome() == :folded and @seconds_alone >= suspense and @replayed is none
  if not is_falling { return @sway.pose_at(@swing) }
  steps = (@seconds_alone - suspense) * F64(poses_a_second)
  @round.collapses[@turn.added].pose_at(steps.to_int_clamped())
}

pub fn Game.take_hold(edit self, take hand: Hand) { @turn.take_hold(hand) }
pub fn Game.interrupt(edit self) { @turn.interrupt() }
pub fn Game.let_go(edit self, hand: Hand) -> Bool { @turn.let_go(hand) }

// Returns true if a bar went in.
pub fn Game.tick(edit self, elapsed: F64, is_slow: Bool) -> Bool {
  if @turn.phase == :released {
    @seconds_alone += elapsed
    if @evening.finished.size == @piece and @seconds_alone >= verdict_delay {
      @evening.finish(@round, @turn.added)
    }
  }

  beat_seconds = F64(designs[@piece].beat.ms()) / 1000.0 * if is_slow { 2.0 } else { 1.0 }
  has_landed = @turn.advance(elapsed / beat_seconds)
  if has_landed { @sway = Sway(@round.assembly.stages[@turn.added]) }
  @seconds += elapsed
  wanted = @wanted_swing()
  @swing += (wanted - @swing) * min(16.0 * elapsed, 1.0)
  has_landed
}

// In hand, a wobble dies down as each bar lands, so that the bar meets its joints.
fn Game.wanted_swing(self) -> F64 {
  match @turn.phase {
    _ if @turn.phase == :ready or @replayed is not none => (2.4 * @seconds).sin()
    :holding(_) if designs[@piece].help.wobbles_in_hand =>
      0.7 * (pi * @turn.progress).sin() * (4.0 * pi * @turn.progress).sin()
    else => 0.0
  }
}

// Choosing the same bar again goes back to how the frame was left.
pub fn Game.replay(edit self, number: Size) {
  require number <= @round.assembly.braces.size

  if @verdict() is none { return }
  @replayed = if @replayed == number { none } else { number }
  @sway = Sway(@round.assembly.stages[@replayed else @turn.added])
}

// Goes on from a verdict, to the next piece or to the end.
pub fn Game.move_on(edit self) {
  if @verdict() is none { return }
  if @evening.is_complete() { @is_over = true } else { self = unpacked(@evening, @piece + 1) }
}
