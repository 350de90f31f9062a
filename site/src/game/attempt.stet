// One go at holding a piece, from its box to its verdict and replay, and how it's drawn meanwhile.
import math { pi }
import /site/src/physics/film { Pose }
import /site/src/physics/fold { poses_a_second }
import /site/src/physics/lawful { is_at_rest, is_pose_of }
import /site/src/rules/assembly { Outcome }
import ./catalogue { designs }
import ./kit { Kit }
import ./round { Round }
import ./turn { Hand, Phase, Turn }

// Seconds after letting go. A frame hangs for a moment, then the couple react, then it's judged.
const suspense = 0.3
const reaction_delay = 0.6
const verdict_delay = 1.0

// By then, any fall is over.
const long_after = 60.0

pub type Attempt {
  pub readonly kit: Kit,
  pub readonly turn: Turn,
  pub readonly is_judged: Bool = false,
  // How far the frame is leaning just now, as `Kit.pose_at` takes it.
  swing: F64 = 0.0,
  // Seconds since the player let go.
  pub readonly seconds_alone: F64 = 0.0,
}
  claim @turn.added == @kit.added and @turn.bar_count == @kit.round.assembly.braces.size
  claim if not @is_let_go() { @seconds_alone == 0.0 and not @is_judged }
  // Nothing is replayed before the verdict, when it would give the answer away.
  claim @kit.replayed is none or @is_judged

  claim every method {
    @kit.piece == old @kit.piece
      and @kit.aids == old @kit.aids
      and identical(@kit.round, old @kit.round)
  }

  // Only time brings a verdict or adds a bar, and only the player lets go.
  claim every method except [tick] {
    @turn.added == old @turn.added and @is_judged == old @is_judged
  }
  claim every method except [let_go] { @is_let_go() == old @is_let_go() }
  claim every method except [replay] { @kit.replayed == old @kit.replayed }

  // No bar goes in after the release, so the bars that are judged are the ones that were in then.
  claim every method {
    if old @is_let_go() { identical(@turn, old @turn) }
  }

pub spec fn Attempt.is_let_go(self) -> Bool { @turn.phase == :released }

pub fn Attempt.new(take kit: Kit) -> Attempt {
  require kit.added == 0 and kit.replayed is none
  claim identical(result.kit, kit) and result.turn.is_fresh()

  turn = Turn(kit.round.assembly.braces.size)
  Attempt { kit, turn }
}

// One that's come back to, with its usual aids. If it was let go, that's long over.
pub fn Attempt.resumed(piece: Size, take round: Round, added: Size, is_let_go: Bool) -> Attempt {
  require piece < designs.size and added <= round.assembly.braces.size

  turn = Turn.resumed(round.assembly.braces.size, added, is_let_go)
  kit = Kit(piece, designs[piece].aids, round, added: added)
  seconds_alone = if is_let_go { long_after } else { 0.0 }
  Attempt { kit, turn, is_judged: is_let_go, seconds_alone }
}

// These are all the same outcome, as the frame, the couple and the leaflet each come to show it.
pub fn Attempt.outcome(self) -> Outcome? {
  claim (result is not none) == @is_let_go()
  claim if result is some(outcome) { outcome == @kit.round.assembly.let_go(@turn.added) }

  if @turn.phase == :released { @kit.round.assembly.let_go(@turn.added) } else { none }
}

pub fn Attempt.reaction(self) -> Outcome? {
  claim result is none or result == @outcome()

  if @seconds_alone >= reaction_delay and @kit.replayed is none { @outcome() } else { none }
}

pub fn Attempt.verdict(self) -> Outcome? {
  claim (result is not none) == @is_judged and (result is none or result == @outcome())

  if @is_judged { @outcome() } else { none }
}

pub fn Attempt.pose(self) -> Pose {
  claim is_pose_of(@kit.frame(), result)
  claim if @kit.frame().stands() { is_at_rest(@kit.frame().joints, result) }

  // A frame that's let go too soon does fall, and plays the film of its own collapse.
  claim if @outcome() == :folded and @kit.replayed is none and @seconds_alone >= suspense {
    identical(result, @kit.round.collapses[@turn.added].pose_at(@steps_fallen()))
  }

  is_falling = @outcome() == :folded and @seconds_alone >= suspense and @kit.replayed is none
  if not is_falling { return @kit.pose_at(@swing) }
  @kit.round.collapses[@turn.added].pose_at(@steps_fallen())
}

pub fn Attempt.steps_fallen(self) -> Int {
  ((@seconds_alone - suspense) * F64(poses_a_second)).to_int_clamped()
}

pub fn Attempt.take_hold(edit self, take hand: Hand) {
  claim @turn.phase == match old @turn.phase {
    :ready | :paused => Phase.holding(hand)
    else => old @turn.phase
  }

  @turn.take_hold(hand)
}

pub fn Attempt.interrupt(edit self) {
  claim @turn.phase == if (old @turn.phase) is :holding(_) { Phase.paused } else { old @turn.phase }

  @turn.interrupt()
}

// Returns true if that ended the turn.
pub fn Attempt.let_go(edit self, hand: Hand) -> Bool {
  claim result == ((old @turn.phase) == :holding(hand) and not (old @turn).is_mere_click())
  claim @is_let_go() == (result or old @is_let_go())

  @turn.let_go(hand)
}

// Returns true if a bar went in.
pub fn Attempt.tick(edit self, elapsed: F64, is_slow: Bool) -> Bool {
  claim @turn.phase == old @turn.phase
  claim @turn.added == old @turn.added + if result { 1 } else { 0 }
  claim result
    == (@turn.phase is :holding(_)
      and old @turn.added < @turn.bar_count
      and old @turn.progress + beats_in(elapsed, @kit.piece, is_slow) >= 1.0)

  // The verdict comes a second after the release.
  claim if @is_let_go() { identical(@seconds_alone, old @seconds_alone + elapsed) }
  claim @is_judged == (old @is_judged or @seconds_alone >= 1.0)

  if @turn.phase == :released {
    @seconds_alone += elapsed
    if @seconds_alone >= verdict_delay { @is_judged = true }
  }

  has_landed = @turn.advance(beats_in(elapsed, @kit.piece, is_slow))
  if has_landed { @kit.add_bar() }
  @kit.tick(elapsed)
  wanted = @wanted_swing()
  @swing += (wanted - @swing) * min(16.0 * elapsed, 1.0)
  has_landed
}

pub fn beats_in(seconds: F64, piece: Size, is_slow: Bool) -> F64 {
  seconds / (F64(designs[piece].beat.ms()) / 1000.0 * if is_slow { 2.0 } else { 1.0 })
}

// In hand, a wobble dies down as each bar lands, so that the bar meets its joints.
fn Attempt.wanted_swing(self) -> F64 {
  match @turn.phase {
    _ if @turn.phase == :ready or @kit.replayed is not none => @kit.idle_swing()
    :holding(_) if @kit.aids.wobbles_in_hand =>
      0.7 * (pi * @turn.progress).sin() * (4.0 * pi * @turn.progress).sin()
    else => 0.0
  }
}

pub fn Attempt.replay(edit self, number: Size) {
  require number <= @kit.round.assembly.braces.size
  claim @kit.replayed
    == if @is_judged and (old @kit.replayed) != number { some(number) } else { none }

  if @is_judged { @kit.replay(number) }
}
