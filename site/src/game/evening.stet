// An evening's work: each piece of furniture as it was left, and the score.
import /site/src/physics/film { Pose, rest_pose }
import /site/src/rules/assembly { Outcome, full_marks, points }
import /site/src/rules/frame { Frame }
import ./catalogue { designs }
import ./round { Round }

pub const last_order = 99_999
pub const perfect_score = designs.size * full_marks

// The seed that the furniture is dealt from.
pub type Order = Int where 1 <= it <= last_order

pub data Finished { outcome: Outcome, frame: Frame, added: Size, pose: Pose }

pub type Evening { pub readonly order: Order, pub readonly finished: List<Finished> = [] }

pub fn Evening.new(order: Order) -> Evening { Evening { order } }

pub fn Evening.finish(edit self, round: Round, added: Size) {
  require added <= round.assembly.braces.size
  claim @score() == old @score() + points(round.assembly.let_go(added))

  (outcome, frame) = (round.assembly.let_go(added), round.assembly.stages[added])
  pose = if outcome == :folded { round.collapses[added].ending() } else { rest_pose(frame.joints) }
  @finished.push(Finished { outcome, frame, added, pose })
}

pub fn Evening.score(self) -> Int { @finished.sum(piece => points(piece.outcome)) }

pub fn Evening.is_complete(self) -> Bool { @finished.size == designs.size }

// How far the couple have come toward making up, from 0 to 1.
pub fn Evening.warmth(self) -> F64 { F64(@score()) / F64(perfect_score) }
