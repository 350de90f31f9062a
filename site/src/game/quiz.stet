// A piece that's played bar by bar, with no clock. The player calls what each bar will do.
import /site/src/physics/film { Pose }
import /site/src/physics/lawful { is_at_rest, is_pose_of }
import /site/src/rules/assembly { Role }
import /site/src/rules/frame { Frame }
import /site/src/rules/rigidity { Bar, is_rigid }
import ./kit { Kit }

// A call is right if the replay would give the bar that role.
pub table Call | role: Role {
  helps        | :helped
  doubles_up   | :doubled
  makes_rigid  | :decisive
}

// What a call says of the joints and bars, when `bar` is about to go into a frame that still moves.
spec fn Call.is_true_of(self, frame: Frame, bar: Bar) -> Bool {
  match self {
    :helps => not frame.is_redundant(bar) and not is_rigid(frame.joints, frame.bars + [bar])
    :doubles_up => frame.is_redundant(bar)
    :makes_rigid => is_rigid(frame.joints, frame.bars + [bar])
  }
}

// There's a call for each bar that has landed. Either the next bar is being asked about, or the
// answer for the last one is on show.
pub type Quiz {
  pub readonly kit: Kit,
  pub readonly calls: List<Call> = [],
  pub readonly is_asking: Bool = true,
}
  // The bar that's being asked about isn't in the frame, so no aid can give the answer away.
  claim @kit.added == @calls.size

  // It ends on the decisive bar, and nothing is replayed before that.
  claim if @is_asking {
    @calls.size < @kit.round.decisive
  } else {
    0 < @calls.size <= @kit.round.decisive
  }
  claim @kit.replayed is none or @calls.size == @kit.round.decisive

  claim every method {
    @kit.piece == old @kit.piece
      and @kit.aids == old @kit.aids
      and identical(@kit.round, old @kit.round)
  }

  // Only a call lands a bar, and an answer stays until the player asks for the next.
  claim every method except [call] { @calls == old @calls }
  claim every method except [call, ask_next] { @is_asking == old @is_asking }

pub fn Quiz.new(take kit: Kit) -> Quiz {
  require kit.added == 0 and kit.replayed is none
  claim identical(result.kit, kit) and result.calls.is_empty()

  Quiz { kit }
}

// Returns true if the call was taken, and so the bar landed.
pub fn Quiz.call(edit self, call: Call) -> Bool {
  claim result == old @is_asking and not @is_asking
  claim if result { @calls == old @calls + [call] } else { identical(self, old self) }

  if not @is_asking { return false }
  @calls.push(call)
  @is_asking = false
  @kit.add_bar()
  true
}

pub fn Quiz.ask_next(edit self) {
  claim @is_asking == not @is_over()

  if not @is_over() { @is_asking = true }
}

pub fn Quiz.is_over(self) -> Bool {
  claim result == @kit.round.assembly.is_rigid_after(@calls.size)

  @calls.size == @kit.round.decisive
}

// The number of the bar that's waiting for its call.
pub fn Quiz.asked(self) -> Size? {
  if @is_asking { @calls.size + 1 } else { none }
}

// The number of the bar whose answer is on show.
pub fn Quiz.answered(self) -> Size? {
  if @is_asking { none } else { @calls.size }
}

// Whether each call was right, in order.
pub fn Quiz.marks(self) -> List<Bool> {
  claim result.size == @calls.size
  claim every at, call in @calls {
    result[at] == call.is_true_of(@kit.round.assembly.stages[at], @kit.round.assembly.braces[at])
  }

  List.filled_by(@calls.size, at => @calls[at].role == @kit.round.assembly.role_of(at + 1))
}

pub fn Quiz.replay(edit self, number: Size) {
  require number <= @kit.round.assembly.braces.size
  claim @kit.replayed
    == if @is_over() and (old @kit.replayed) != number { some(number) } else { none }

  if @is_over() { @kit.replay(number) }
}

pub fn Quiz.tick(edit self, elapsed: F64) { @kit.tick(elapsed) }

// Until the replay, a sway is one of the aids.
pub fn Quiz.pose(self) -> Pose {
  claim is_pose_of(@kit.frame(), result)
  claim if @kit.frame().stands() { is_at_rest(@kit.frame().joints, result) }

  @kit.pose_at(if @kit.aids.wobbles_in_hand or @is_over() { @kit.idle_swing() } else { 0.0 })
}
