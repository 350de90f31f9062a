// An evening's work: each piece of furniture as it was left, and the score.
import /site/src/physics/film { Pose, rest_pose }
import /site/src/physics/lawful { has_fallen, is_at_rest, is_pose_of }
import /site/src/rules/assembly { Outcome, full_marks, points }
import /site/src/rules/frame { Frame }
import ./catalogue { designs }
import ./round { Round }

pub const last_order = 99_999
pub const perfect_score = designs.size * full_marks

// The seed that the furniture is dealt from.
pub type Order = Int where 1 <= it <= last_order

// A piece as it's shown on the strip and in its portrait.
pub type Finished {
  pub readonly outcome: Outcome,
  pub readonly frame: Frame,
  pub readonly added: Size,
  pub readonly pose: Pose,
}
  claim (@outcome != :folded) == @frame.stands()
  // A piece that stood is upright, and one that didn't is a heap that its own bars allow.
  claim is_pose_of(@frame, @pose)
  claim if @frame.stands() {
    is_at_rest(@frame.joints, @pose)
  } else {
    has_fallen(@frame.joints, @pose)
  }

// It's what came of letting go of this round, and a heap is the end of the fall that was shown.
pub spec fn Finished.is_of(self, round: Round) -> Bool {
  @added <= round.assembly.braces.size
    and @outcome == round.assembly.let_go(@added)
    and (@outcome == :folded) == (@added < round.decisive)
    and identical(@frame, round.assembly.stages[@added])
    and if @added < round.decisive { identical(@pose, round.collapses[@added].ending()) }
}

pub type Evening { pub readonly order: Order, pub readonly finished: List<Finished> = [] }
  // What's done is done.
  claim every method {
    @order == old @order
      and @finished.size >= old @finished.size
      and every at, piece in old @finished { identical(@finished[at], piece) }
  }

pub fn Evening.new(order: Order) -> Evening {
  claim result.order == order and result.finished.is_empty()

  Evening { order }
}

pub fn Evening.finish(edit self, round: Round, added: Size) {
  require added <= round.assembly.braces.size
  claim @score() == old @score() + points(round.assembly.let_go(added))
  claim @finished.size == old @finished.size + 1
  claim @finished.last() is some(piece) and piece.added == added and piece.is_of(round)

  (outcome, frame) = (round.assembly.let_go(added), round.assembly.stages[added])
  pose = if outcome == :folded { round.collapses[added].ending() } else { rest_pose(frame.joints) }
  @finished.push(Finished { outcome, frame, added, pose })
}

pub fn Evening.score(self) -> Int {
  claim 0 <= result <= 100 * @finished.size
  claim (result == 100 * @finished.size) == every piece in @finished { piece.outcome == :stood(0) }

  @finished.sum(piece => points(piece.outcome))
}

// The same verdicts add up to the same score.
pub proof fn scores_alike(these: [Finished], those: [Finished]) {
  require these.size == those.size
  require every at in 0..these.size { these[at].outcome == those[at].outcome }
  claim these.sum(piece => points(piece.outcome)) == those.sum(piece => points(piece.outcome))

  if these.size > 0 {
    scores_alike(these[..these.size - 1], those[..those.size - 1])
  }
}

pub fn Evening.is_complete(self) -> Bool { @finished.size == designs.size }

// How far the couple have come toward making up, from 0 to 1.
pub fn Evening.warmth(self) -> F64 { F64(@score()) / F64(perfect_score) }
