// A piece that's out of its box, whichever way it's played: the bars that have gone in, and the
// frame that's on show.
import /site/src/physics/film { Pose }
import /site/src/physics/fold { Sway }
import /site/src/physics/lawful { is_at_rest, is_pose_of }
import /site/src/rules/frame { Frame }
import ./catalogue { designs }
import ./furniture { Aids }
import ./round { Round }

// In radians a second. A frame that's left to itself sways there and back in about 2.6 seconds.
const sway_speed = 2.4

pub type Kit {
  pub readonly piece: Size,
  pub readonly aids: Aids,
  pub readonly round: Round,
  pub readonly added: Size,
  // Once the round is over, the player can look at the frame as it was after any bar.
  pub readonly replayed: Size? = none,
  sway: Sway,
  // Seconds since it was unpacked.
  seconds: F64 = 0.0,
}
  claim @piece < designs.size and @added <= @round.assembly.braces.size
  claim if @replayed is some(number) { number <= @round.assembly.braces.size }
  claim @sway.is_of(@round.assembly.stages[@replayed else @added])

  claim every method {
    @piece == old @piece and @aids == old @aids and identical(@round, old @round)
  }

  claim every method except [add_bar] { @added == old @added }
  claim every method except [replay] { @replayed == old @replayed }

pub fn Kit.new(piece: Size, aids: Aids, take round: Round, added: Size = 0) -> Kit {
  require piece < designs.size and added <= round.assembly.braces.size
  claim result.piece == piece and result.aids == aids and identical(result.round, round)
  claim result.added == added and result.replayed is none

  sway = Sway(round.assembly.stages[added])
  Kit { piece, aids, round, added, sway }
}

pub fn Kit.add_bar(edit self) {
  require @added < @round.assembly.braces.size and @replayed is none
  claim @added == old @added + 1

  @added += 1
  @sway = Sway(@round.assembly.stages[@added])
}

// Choosing the same bar again goes back to how the frame was left.
pub fn Kit.replay(edit self, number: Size) {
  require number <= @round.assembly.braces.size
  claim @replayed == if (old @replayed) != number { some(number) } else { none }

  @replayed = if @replayed == number { none } else { number }
  @sway = Sway(@round.assembly.stages[@replayed else @added])
}

pub fn Kit.tick(edit self, elapsed: F64) { @seconds += elapsed }

pub fn Kit.bars_shown(self) -> Size { @replayed else @added }

// The frame that's drawn has just the bars that have gone in, or those up to the one that's
// replayed. One that's on its way, or still to be called, isn't part of it.
pub fn Kit.frame(self) -> read Frame {
  spec start = @round.assembly.stages[0]
  claim result.joints == start.joints
  claim result.bars == start.bars + @round.assembly.braces[..(@replayed else @added)]

  @round.assembly.stages[@bars_shown()]
}

// A swing is how far the frame is leaning along its hinges, from -1 to 1.
pub fn Kit.pose_at(self, swing: F64) -> Pose {
  claim is_pose_of(@frame(), result)
  claim if @frame().stands() { is_at_rest(@frame().joints, result) }

  @sway.pose_at(swing)
}

pub fn Kit.idle_swing(self) -> F64 { (sway_speed * @seconds).sin() }
