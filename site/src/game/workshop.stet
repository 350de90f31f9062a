// A piece that's being practiced on. It belongs to no evening, and earns nothing.
import ./attempt { Attempt }
import ./catalogue { designs }
import ./evening { Order }
import ./round { deal }
import ./turn { Hand }

pub type Workshop { pub readonly order: Order, pub readonly attempt: Attempt }
  claim identical(@attempt.round, deal(@order, @attempt.piece))
  claim every method { @order == old @order and @attempt.piece == old @attempt.piece }

// It begins with the piece's usual aids.
pub fn Workshop.new(order: Order, piece: Size) -> Workshop {
  require piece < designs.size
  claim result.order == order and result.attempt.piece == piece
  claim result.attempt.help == designs[piece].help and result.attempt.turn.is_fresh()

  Workshop { order, attempt: Attempt(piece, designs[piece].help, deal(order, piece)) }
}

pub fn Workshop.take_hold(edit self, take hand: Hand) { @attempt.take_hold(hand) }

pub fn Workshop.interrupt(edit self) { @attempt.interrupt() }

// Returns true if that ended the turn.
pub fn Workshop.let_go(edit self, hand: Hand) -> Bool { @attempt.let_go(hand) }

// Returns true if a bar went in.
pub fn Workshop.tick(edit self, elapsed: F64, is_slow: Bool) -> Bool {
  @attempt.tick(elapsed, is_slow)
}

pub fn Workshop.replay(edit self, number: Size) {
  require number <= @attempt.round.assembly.braces.size

  @attempt.replay(number)
}
