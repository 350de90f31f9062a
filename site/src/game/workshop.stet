// A piece that's being practiced on. It belongs to no evening, and earns nothing.
import /site/src/physics/film { Pose }
import ./attempt { Attempt }
import ./catalogue { designs }
import ./evening { Order }
import ./furniture { Aids }
import ./kit { Kit }
import ./link { Link }
import ./quiz { Call, Quiz }
import ./round { Round, deal }
import ./turn { Hand }

pub type Way = hold | bar_by_bar

pub type Choice = same_again | another | piece(Size) | aids(Aids) | way(Way)

// The round, in the way that it's being played. A step that belongs to the other way does nothing.
type Play = hold(Attempt) | bar_by_bar(Quiz)

fn Play.kit(self) -> read Kit {
  match self {
    :hold(attempt) => attempt.kit
    :bar_by_bar(quiz) => quiz.kit
  }
}

pub type Workshop { pub readonly order: Order, play: Play }
  claim identical(@play.kit().round, deal(@order, @play.kit().piece))
  claim every method except [choose] { @link() == old @link() }

  // There's no clock bar by bar, so only a call lands one.
  claim every method except [choose, call] { @quiz()?.calls == old @quiz()?.calls }

// Nothing has been played yet.
pub spec fn Workshop.is_fresh(self) -> Bool {
  match @play {
    :hold(attempt) => attempt.turn.is_fresh()
    :bar_by_bar(quiz) => quiz.calls.is_empty()
  }
}

// A link has all that it takes to set up a round, whether or not it came from an address.
pub fn Workshop.new(link: Link) -> Workshop {
  claim result.link() == link and result.is_fresh()

  set_up(link, deal(link.order, link.piece))
}

fn set_up(link: Link, take round: Round) -> Workshop {
  proved require identical(round, deal(link.order, link.piece))

  kit = Kit(link.piece, link.aids, round)
  play: Play = match link.way {
    :hold => :hold(Attempt(kit))
    :bar_by_bar => :bar_by_bar(Quiz(kit))
  }

  Workshop { order: link.order, play }
}

// Starts afresh. If the choice calls for a new frame, that comes from the order `other`.
pub fn Workshop.choose(edit self, choice: Choice, other: Order) {
  require if choice is :piece(piece) { piece < designs.size }
  claim @is_fresh()
  claim @order == if choice is :another | :piece(_) { other } else { old @order }
  claim @kit().piece == if choice is :piece(piece) { piece } else { old @kit().piece }
  claim @kit().aids == if choice is :aids(aids) { aids } else { old @kit().aids }
  claim @way() == if choice is :way(way) { way } else { old @way() }

  // Dealing takes a while, so a frame that stays isn't dealt again.
  self = match choice {
    :another => Workshop(Link { ..@link(), order: other })
    :piece(piece) => Workshop(Link { ..@link(), order: other, piece })
    :same_again => set_up(@link(), @kit().round)
    :aids(aids) => set_up(Link { ..@link(), aids }, @kit().round)
    :way(way) => set_up(Link { ..@link(), way }, @kit().round)
  }
}

pub fn Workshop.link(self) -> Link {
  Link { order: @order, piece: @kit().piece, aids: @kit().aids, way: @way() }
}

pub fn Workshop.way(self) -> Way {
  if @play is :hold(_) { :hold } else { :bar_by_bar }
}

pub fn Workshop.kit(self) -> read Kit { @play.kit() }

pub fn Workshop.attempt(self) -> read Attempt? {
  if @play is :hold(attempt) { attempt } else { none }
}

pub fn Workshop.quiz(self) -> read Quiz? {
  if @play is :bar_by_bar(quiz) { quiz } else { none }
}

pub fn Workshop.pose(self) -> Pose {
  match @play {
    :hold(attempt) => attempt.pose()
    :bar_by_bar(quiz) => quiz.pose()
  }
}

pub fn Workshop.is_round_over(self) -> Bool {
  match @play {
    :hold(attempt) => attempt.is_judged
    :bar_by_bar(quiz) => quiz.is_over()
  }
}

// Returns true if a bar went in.
pub fn Workshop.tick(edit self, elapsed: F64, is_slow: Bool) -> Bool {
  match edit @play {
    :hold(attempt) => attempt.tick(elapsed, is_slow)
    :bar_by_bar(quiz) => {
      quiz.tick(elapsed)
      false
    }
  }
}

pub fn Workshop.replay(edit self, number: Size) {
  require number <= @kit().round.assembly.braces.size

  match edit @play {
    :hold(attempt) => attempt.replay(number)
    :bar_by_bar(quiz) => quiz.replay(number)
  }
}

pub fn Workshop.take_hold(edit self, take hand: Hand) {
  if edit @play is :hold(attempt) { attempt.take_hold(hand) }
}

pub fn Workshop.interrupt(edit self) {
  if edit @play is :hold(attempt) { attempt.interrupt() }
}

// Returns true if that ended the turn.
pub fn Workshop.let_go(edit self, hand: Hand) -> Bool {
  if edit @play is :hold(attempt) { attempt.let_go(hand) } else { false }
}

// Returns true if a bar went in.
pub fn Workshop.call(edit self, call: Call) -> Bool {
  if edit @play is :bar_by_bar(quiz) { quiz.call(call) } else { false }
}

pub fn Workshop.ask_next(edit self) {
  if edit @play is :bar_by_bar(quiz) { quiz.ask_next() }
}
