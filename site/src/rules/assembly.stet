// A frame as it is after each bar that the partner adds, and what comes of letting go at any point.
import ./frame { Frame }
import ./rigidity { Bar, is_rigid }

// `stages[n]` is the frame once the first n of `braces` are in.
pub type Assembly { pub readonly braces: List<Bar>, pub readonly stages: List<Frame> }
  claim @stages.size == @braces.size + 1
  claim every n in 0..@stages.size {
    @stages[n].joints == @stages[0].joints and @stages[n].bars == @stages[0].bars + @braces[..n]
  }

  // A redundant brace never helps, and any other takes away one hinge.
  claim every n, brace in @braces {
    @stages[n + 1].hinges.size
      == @stages[n].hinges.size - if @stages[n].is_redundant(brace) { 0 } else { 1 }
  }

  // No bar ever loosens the frame.
  claim every later in 0..@stages.size {
    every earlier in 0..later { @stages[later].hinges.size <= @stages[earlier].hinges.size }
  }

pub fn Assembly.new(take start: Frame) -> Assembly { Assembly { braces: [], stages: [start] } }

pub fn Assembly.latest(self) -> read Frame { @stages[@braces.size] }

pub fn Assembly.add(edit self, bar: Bar) {
  claim @braces == old @braces + [bar]

  next = @latest().with_bar(bar)
  @braces.push(bar)
  @stages.push(next)
}

// Whether the joints are held rigid by the bars that they began with and the first `added` braces.
pub spec fn Assembly.is_rigid_after(self, added: Int) -> Bool {
  0 <= added <= @braces.size and is_rigid(@stages[0].joints, @stages[0].bars + @braces[..added])
}

// The number of the brace that makes the frame rigid, counting from 1, if there is one.
pub fn Assembly.decisive(self) -> Size? {
  claim every n in 0..=@braces.size {
    @is_rigid_after(n) == (result is some(decisive) and n >= decisive)
  }

  for n, stage in @stages {
    if stage.stands() { return n }
  }

  none
}

// What a brace did. One that doubled up was redundant in a frame that still moved, and a spare one
// came when the frame was already rigid.
pub type Role = helped | doubled | decisive | spare

// Braces are numbered from 1.
pub fn Assembly.role_of(self, number: Int) -> Role {
  require 1 <= number <= @braces.size
  claim (result == :spare) == @is_rigid_after(number - 1)
  claim (result == :decisive) == (@is_rigid_after(number) and not @is_rigid_after(number - 1))
  claim (result is :doubled | :spare) == @stages[number - 1].is_redundant(@braces[number - 1])

  before = @stages[number - 1]
  if before.stands() { return :spare }
  if @stages[number].stands() { return :decisive }
  if before.is_stiffened_by(@braces[number - 1]) { :helped } else { :doubled }
}

pub type Outcome = folded | stood(late: Size)

pub fn Assembly.let_go(self, added: Size) -> Outcome {
  require added <= @braces.size

  // It never folds if it's rigid, and never stands if it isn't.
  claim (result is :folded) == not @is_rigid_after(added)

  // The frame was rigid for just the last `late` bars, and not before.
  claim if result is :stood(late) {
    late <= added and every n in 0..=added { @is_rigid_after(n) == (n >= added - late) }
  }

  if @decisive() is some(decisive) and added >= decisive {
    :stood(added - decisive)
  } else {
    :folded
  }
}

pub const full_marks = 100

pub table points(outcome: Outcome) -> Int {
  :stood(0) => full_marks
  :stood(1) => 60
  :stood(2) => 35
  :stood(3) => 20
  :stood(_) => 10
  :folded   => 0
}

// Only the decisive bar earns full marks, waiting never pays, and anything beats a collapse.
pub proof fn spotting_it_pays(sooner: Size, later: Size) {
  require sooner < later
  claim points(:stood(later)) < full_marks and points(:stood(0)) == full_marks
  claim points(:folded) < points(:stood(later)) <= points(:stood(sooner))
}
