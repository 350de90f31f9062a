// A piece that's being practiced on. It belongs to no evening, and earns nothing.
import ./attempt { Attempt }
import ./catalogue { designs }
import ./evening { Order }
import ./furniture { Help }
import ./round { deal }
import ./turn { Hand }

pub type Choice = same_again | another | piece(Size) | help(Help)

pub type Workshop { pub readonly order: Order, pub readonly attempt: Attempt }
  claim identical(@attempt.round, deal(@order, @attempt.piece))
  claim every method except [choose] { @order == old @order and @attempt.piece == old @attempt.piece }

// It begins with the piece's usual aids.
pub fn Workshop.new(order: Order, piece: Size) -> Workshop {
  require piece < designs.size
  claim result.order == order and result.attempt.piece == piece
  claim result.attempt.help == designs[piece].help and result.attempt.turn.is_fresh()

  Workshop { order, attempt: Attempt(piece, designs[piece].help, deal(order, piece)) }
}

// Starts afresh. If the choice calls for a new frame, that comes from the order `other`.
pub fn Workshop.choose(edit self, choice: Choice, other: Order) {
  require if choice is :piece(piece) { piece < designs.size }
  claim @attempt.turn.is_fresh()
  claim @order == if choice is :another | :piece(_) { other } else { old @order }
  claim @attempt.piece == if choice is :piece(piece) { piece } else { old @attempt.piece }
  claim @attempt.help == if choice is :help(help) { help } else { old @attempt.help }

  piece = if choice is :piece(chosen) { chosen } else { @attempt.piece }
  help = if choice is :help(chosen) { chosen } else { @attempt.help }
  is_new = choice is :another | :piece(_)
  if is_new { @order = other }
  @attempt = Attempt(piece, help, if is_new { deal(other, piece) } else { @attempt.round })
}

pub fn Workshop.take_hold(edit self, take hand: Hand) { @attempt.take_hold(hand) }

pub fn Workshop.interrupt(edit self) { @attempt.interrupt() }

// Returns true if that ended the turn.
pub fn Workshop.let_go(edit self, hand: Hand) -> Bool { @attempt.let_go(hand) }

// Returns true if a bar went in.
pub fn Workshop.tick(edit self, elapsed: F64, is_slow: Bool) -> Bool {
  @attempt.tick(elapsed, is_slow)
}

pub fn Workshop.replay(edit self, number: Size) {
  require number <= @attempt.round.assembly.braces.size

  @attempt.replay(number)
}
