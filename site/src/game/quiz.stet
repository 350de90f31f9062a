// A piece that's played bar by bar, with no clock. The player calls what each bar will do.
import /site/src/physics/film { Pose }
import /site/src/physics/fold { Sway }
import /site/src/physics/lawful { is_at_rest, is_pose_of }
import /site/src/rules/assembly { Role }
import /site/src/rules/frame { Frame }
import /site/src/rules/rigidity { Bar, is_rigid }
import ./round { Round }

// A call is right if the replay would give the bar that role.
pub table Call | role: Role {
  helps        | :helped
  doubles_up   | :doubled
  makes_rigid  | :decisive
}

// What a call says of the joints and bars, when `bar` is about to go into a frame that still moves.
spec fn Call.is_true_of(self, frame: Frame, bar: Bar) -> Bool {
  match self {
    :helps => not frame.is_redundant(bar) and not is_rigid(frame.joints, frame.bars + [bar])
    :doubles_up => frame.is_redundant(bar)
    :makes_rigid => is_rigid(frame.joints, frame.bars + [bar])
  }
}

// There's a call for each bar that has landed. Either the next bar is being asked about, or the
// answer for the last one is on show.
pub type Quiz {
  pub readonly round: Round,
  pub readonly calls: List<Call> = [],
  pub readonly is_asking: Bool = true,
  pub readonly replayed: Size? = none,
  sway: Sway,
  seconds: F64 = 0.0,
}
  // It ends on the decisive bar, and nothing is replayed before that.
  claim if @is_asking { @calls.size < @round.decisive } else { 0 < @calls.size <= @round.decisive }
  claim if @replayed is some(number) {
    @calls.size == @round.decisive and number <= @round.assembly.braces.size
  }

  claim @sway.is_of(@round.assembly.stages[@replayed else @calls.size])

  // Only a call lands a bar, and an answer stays until the player asks for the next.
  claim every method { identical(@round, old @round) }
  claim every method except [call] { @calls == old @calls }
  claim every method except [call, ask_next] { @is_asking == old @is_asking }

pub fn Quiz.new(take round: Round) -> Quiz {
  claim identical(result.round, round) and result.calls.is_empty()

  sway = Sway(round.assembly.stages[0])
  Quiz { round, sway }
}

// Returns true if the call was taken, and so the bar landed.
pub fn Quiz.call(edit self, call: Call) -> Bool {
  claim result == old @is_asking and not @is_asking
  claim if result { @calls == old @calls + [call] } else { identical(self, old self) }

  if not @is_asking { return false }
  @calls.push(call)
  @is_asking = false
  @sway = Sway(@round.assembly.stages[@calls.size])
  true
}

pub fn Quiz.ask_next(edit self) {
  claim @is_asking == not @is_over()

  if not @is_over() { @is_asking = true }
}

pub fn Quiz.is_over(self) -> Bool {
  claim result == @round.assembly.is_rigid_after(@calls.size)

  @calls.size == @round.decisive
}

// Whether each call was right, in order.
pub fn Quiz.marks(self) -> List<Bool> {
  claim result.size == @calls.size
  claim every at, call in @calls {
    result[at] == call.is_true_of(@round.assembly.stages[at], @round.assembly.braces[at])
  }

  List.filled_by(@calls.size, at => @calls[at].role == @round.assembly.role_of(at + 1))
}

// Choosing the same bar again goes back to the finished frame.
pub fn Quiz.replay(edit self, number: Size) {
  require number <= @round.assembly.braces.size
  claim @replayed == if @is_over() and (old @replayed) != number { some(number) } else { none }

  if not @is_over() { return }
  @replayed = if @replayed == number { none } else { number }
  @sway = Sway(@round.assembly.stages[@replayed else @calls.size])
}

pub fn Quiz.tick(edit self, elapsed: F64) { @seconds += elapsed }

pub fn Quiz.bars_shown(self) -> Size { @replayed else @calls.size }

// The bar that's being asked about isn't part of it, so no aid can give the answer away.
pub fn Quiz.frame(self) -> read Frame {
  spec start = @round.assembly.stages[0]
  claim result.joints == start.joints
  claim result.bars == start.bars + @round.assembly.braces[..(@replayed else @calls.size)]

  @round.assembly.stages[@bars_shown()]
}

// Until the replay, a sway is one of the aids.
pub fn Quiz.pose(self, does_wobble: Bool) -> Pose {
  claim is_pose_of(@frame(), result)
  claim if @frame().stands() { is_at_rest(@frame().joints, result) }

  @sway.pose_at(if does_wobble or @is_over() { (2.4 * @seconds).sin() } else { 0.0 })
}
