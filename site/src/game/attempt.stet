// One go at holding a piece, from its box to its verdict and replay, and how it's drawn meanwhile.
import math { pi }
import /site/src/physics/film { Pose }
import /site/src/physics/fold { Sway, poses_a_second }
import /site/src/physics/lawful { is_at_rest, is_pose_of }
import /site/src/rules/assembly { Outcome }
import /site/src/rules/frame { Frame }
import ./catalogue { designs }
import ./furniture { Help }
import ./round { Round }
import ./turn { Hand, Phase, Turn }

// Seconds after letting go. A frame hangs for a moment, then the couple react, then it's judged.
const suspense = 0.3
const reaction_delay = 0.6
const verdict_delay = 1.0

// By then, any fall is over.
const long_after = 60.0

pub type Attempt {
  pub readonly piece: Size,
  pub readonly help: Help,
  pub readonly round: Round,
  pub readonly turn: Turn,
  pub readonly is_judged: Bool = false,
  // After the verdict, the player can look at the frame as it was after any bar.
  pub readonly replayed: Size? = none,
  // `swing` is how far the frame is leaning along its hinges, from -1 to 1.
  sway: Sway,
  swing: F64 = 0.0,
  // Seconds since the piece was unpacked, and since the player let go.
  seconds: F64 = 0.0,
  pub readonly seconds_alone: F64 = 0.0,
}
  claim @piece < designs.size and @turn.bar_count == @round.assembly.braces.size
  claim if not @is_let_go() { @seconds_alone == 0.0 and not @is_judged }
  // Nothing is replayed before the verdict, when it would give the answer away.
  claim if @replayed is some(number) { @is_judged and number <= @round.assembly.braces.size }
  claim @sway.is_of(@round.assembly.stages[@replayed else @turn.added])

  claim every method {
    @piece == old @piece and @help == old @help and identical(@round, old @round)
  }

  // Only time brings a verdict or adds a bar, and only the player lets go.
  claim every method except [tick] {
    @turn.added == old @turn.added and @is_judged == old @is_judged
  }
  claim every method except [let_go] { @is_let_go() == old @is_let_go() }
  claim every method except [replay] { @replayed == old @replayed }

  // No bar goes in after the release, so the bars that are judged are the ones that were in then.
  claim every method {
    if old @is_let_go() { identical(@turn, old @turn) }
  }

pub spec fn Attempt.is_let_go(self) -> Bool { @turn.phase == :released }

pub fn Attempt.new(piece: Size, help: Help, take round: Round) -> Attempt {
  require piece < designs.size
  claim result.piece == piece and result.help == help and identical(result.round, round)
  claim result.turn.is_fresh()

  (turn, sway) = (Turn(round.assembly.braces.size), Sway(round.assembly.stages[0]))
  Attempt { piece, help, round, turn, sway }
}

// One that's come back to, with its usual aids. If it was let go, that's long over.
pub fn Attempt.resumed(piece: Size, take round: Round, added: Size, is_let_go: Bool) -> Attempt {
  require piece < designs.size and added <= round.assembly.braces.size

  turn = Turn.resumed(round.assembly.braces.size, added, is_let_go)
  sway = Sway(round.assembly.stages[added])
  seconds_alone = if is_let_go { long_after } else { 0.0 }
  Attempt {
    piece,
    help: designs[piece].help,
    round,
    turn,
    is_judged: is_let_go,
    sway,
    seconds_alone,
  }
}

pub fn Attempt.bars_shown(self) -> Size { @replayed else @turn.added }

// The frame that's drawn has just the bars that have gone in, or those up to the one that's
// replayed.
pub fn Attempt.frame(self) -> read Frame {
  spec start = @round.assembly.stages[0]
  claim result.joints == start.joints
  claim result.bars == start.bars + @round.assembly.braces[..(@replayed else @turn.added)]

  @round.assembly.stages[@bars_shown()]
}

// These are all the same outcome, as the frame, the couple and the leaflet each come to show it.
pub fn Attempt.outcome(self) -> Outcome? {
  claim (result is not none) == @is_let_go()
  claim if result is some(outcome) { outcome == @round.assembly.let_go(@turn.added) }

  if @turn.phase == :released { @round.assembly.let_go(@turn.added) } else { none }
}

pub fn Attempt.reaction(self) -> Outcome? {
  claim result is none or result == @outcome()

  if @seconds_alone >= reaction_delay and @replayed is none { @outcome() } else { none }
}

pub fn Attempt.verdict(self) -> Outcome? {
  claim (result is not none) == @is_judged and (result is none or result == @outcome())

  if @is_judged { @outcome() } else { none }
}

pub fn Attempt.pose(self) -> Pose {
  claim is_pose_of(@frame(), result)
  claim if @frame().stands() { is_at_rest(@frame().joints, result) }

  // A frame that's let go too soon does fall, and plays the film of its own collapse.
  claim if @outcome() == :folded and @replayed is none and @seconds_alone >= suspense {
    identical(result, @round.collapses[@turn.added].pose_at(@steps_fallen()))
  }

  is_falling = @outcome() == :folded and @seconds_alone >= suspense and @replayed is none
  if not is_falling { return @sway.pose_at(@swing) }
  @round.collapses[@turn.added].pose_at(@steps_fallen())
}

pub fn Attempt.steps_fallen(self) -> Int {
  ((@seconds_alone - suspense) * F64(poses_a_second)).to_int_clamped()
}

pub fn Attempt.take_hold(edit self, take hand: Hand) {
  claim @turn.phase == match old @turn.phase {
    :ready | :paused => Phase.holding(hand)
    else => old @turn.phase
  }

  @turn.take_hold(hand)
}

pub fn Attempt.interrupt(edit self) {
  claim @turn.phase == if (old @turn.phase) is :holding(_) { Phase.paused } else { old @turn.phase }

  @turn.interrupt()
}

// Returns true if that ended the turn.
pub fn Attempt.let_go(edit self, hand: Hand) -> Bool {
  claim result == ((old @turn.phase) == :holding(hand) and not (old @turn).is_mere_click())
  claim @is_let_go() == (result or old @is_let_go())

  @turn.let_go(hand)
}

// Returns true if a bar went in.
pub fn Attempt.tick(edit self, elapsed: F64, is_slow: Bool) -> Bool {
  claim @turn.phase == old @turn.phase
  claim @turn.added == old @turn.added + if result { 1 } else { 0 }
  claim result
    == (@turn.phase is :holding(_)
      and old @turn.added < @turn.bar_count
      and old @turn.progress + beats_in(elapsed, @piece, is_slow) >= 1.0)

  // The verdict comes a second after the release.
  claim if @is_let_go() { identical(@seconds_alone, old @seconds_alone + elapsed) }
  claim @is_judged == (old @is_judged or @seconds_alone >= 1.0)

  if @turn.phase == :released {
    @seconds_alone += elapsed
    if @seconds_alone >= verdict_delay { @is_judged = true }
  }

  has_landed = @turn.advance(beats_in(elapsed, @piece, is_slow))
  if has_landed { @sway = Sway(@round.assembly.stages[@turn.added]) }
  @seconds += elapsed
  wanted = @wanted_swing()
  @swing += (wanted - @swing) * min(16.0 * elapsed, 1.0)
  has_landed
}

pub fn beats_in(seconds: F64, piece: Size, is_slow: Bool) -> F64 {
  seconds / (F64(designs[piece].beat.ms()) / 1000.0 * if is_slow { 2.0 } else { 1.0 })
}

// In hand, a wobble dies down as each bar lands, so that the bar meets its joints.
fn Attempt.wanted_swing(self) -> F64 {
  match @turn.phase {
    _ if @turn.phase == :ready or @replayed is not none => (2.4 * @seconds).sin()
    :holding(_) if @help.wobbles_in_hand =>
      0.7 * (pi * @turn.progress).sin() * (4.0 * pi * @turn.progress).sin()
    else => 0.0
  }
}

// Choosing the same bar again goes back to how the frame was left.
pub fn Attempt.replay(edit self, number: Size) {
  require number <= @round.assembly.braces.size
  claim @replayed == if @is_judged and (old @replayed) != number { some(number) } else { none }

  if not @is_judged { return }
  @replayed = if @replayed == number { none } else { number }
  @sway = Sway(@round.assembly.stages[@replayed else @turn.added])
}
