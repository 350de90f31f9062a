// A piece that's being practiced on. It belongs to no evening, and earns nothing.
import ./attempt { Attempt }
import ./catalogue { designs }
import ./evening { Order }
import ./furniture { Help }
import ./kit { Kit }
import ./link { Link }
import ./quiz { Call, Quiz }
import ./round { deal }
import ./turn { Hand }

pub type Way = hold | bar_by_bar

pub type Choice = same_again | another | piece(Size) | help(Help) | way(Way)

// The attempt has the piece and the aids. Bar by bar, it's left waiting, and the quiz is played.
pub type Workshop {
  pub readonly order: Order,
  pub readonly attempt: Attempt,
  pub readonly quiz: Quiz? = none,
}
  claim identical(@attempt.kit.round, deal(@order, @attempt.kit.piece))
  claim if @quiz is some(quiz) {
    identical(quiz.kit.round, @attempt.kit.round) and @attempt.turn.is_fresh()
  }
  claim every method except [choose] {
    @order == old @order and @attempt.kit.piece == old @attempt.kit.piece and @way() == old @way()
  }

  // There's no clock bar by bar, so only a call lands one.
  claim every method except [choose, call] { @quiz?.calls == old @quiz?.calls }

// It begins with the piece's usual aids, and Hold.
pub fn Workshop.new(order: Order, piece: Size) -> Workshop {
  require piece < designs.size
  claim result.order == order and result.attempt.kit.piece == piece and result.way() == :hold
  claim result.attempt.kit.help == designs[piece].help and result.attempt.turn.is_fresh()

  Workshop { order, attempt: Attempt(Kit(piece, designs[piece].help, deal(order, piece))) }
}

pub fn Workshop.from_link(link: Link) -> Workshop {
  attempt = Attempt(Kit(link.piece, link.help, deal(link.order, link.piece)))
  quiz = if link.way == :bar_by_bar { some(Quiz(attempt.kit)) } else { none }
  Workshop { order: link.order, attempt, quiz }
}

pub fn Workshop.way(self) -> Way {
  if @quiz is none { :hold } else { :bar_by_bar }
}

pub fn Workshop.link(self) -> Link {
  Link { order: @order, piece: @attempt.kit.piece, help: @attempt.kit.help, way: @way() }
}

// Starts afresh. If the choice calls for a new frame, that comes from the order `other`.
pub fn Workshop.choose(edit self, choice: Choice, other: Order) {
  require if choice is :piece(piece) { piece < designs.size }
  claim @attempt.turn.is_fresh() and if @quiz is some(quiz) { quiz.calls.is_empty() }
  claim @order == if choice is :another | :piece(_) { other } else { old @order }
  claim @attempt.kit.piece == if choice is :piece(piece) { piece } else { old @attempt.kit.piece }
  claim @attempt.kit.help == if choice is :help(help) { help } else { old @attempt.kit.help }
  claim @way() == if choice is :way(way) { way } else { old @way() }

  piece = if choice is :piece(chosen) { chosen } else { @attempt.kit.piece }
  help = if choice is :help(chosen) { chosen } else { @attempt.kit.help }
  way = if choice is :way(chosen) { chosen } else { @way() }
  is_new = choice is :another | :piece(_)
  if is_new { @order = other }
  @attempt = Attempt(Kit(piece, help, if is_new { deal(other, piece) } else { @attempt.kit.round }))
  @quiz = if way == :bar_by_bar { Quiz(@attempt.kit) } else { none }
}

pub fn Workshop.take_hold(edit self, take hand: Hand) {
  if @quiz is none { @attempt.take_hold(hand) }
}

pub fn Workshop.interrupt(edit self) { @attempt.interrupt() }

// Returns true if that ended the turn.
pub fn Workshop.let_go(edit self, hand: Hand) -> Bool { @attempt.let_go(hand) }

// Returns true if a bar went in.
pub fn Workshop.tick(edit self, elapsed: F64, is_slow: Bool) -> Bool {
  if edit @quiz is some(quiz) { quiz.tick(elapsed) }
  @attempt.tick(elapsed, is_slow)
}

pub fn Workshop.replay(edit self, number: Size) {
  require number <= @attempt.kit.round.assembly.braces.size

  if edit @quiz is some(quiz) { quiz.replay(number) } else { @attempt.replay(number) }
}

// Returns true if a bar went in.
pub fn Workshop.call(edit self, call: Call) -> Bool {
  if edit @quiz is some(quiz) { quiz.call(call) } else { false }
}

pub fn Workshop.ask_next(edit self) {
  if edit @quiz is some(quiz) { quiz.ask_next() }
}
