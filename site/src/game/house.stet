// The evening, and the workshop if it's open. The player is in one or the other, and whatever they
// do goes to that one.
import /site/src/physics/film { Pose }
import /site/src/physics/lawful { is_at_rest, is_pose_of }
import /site/src/rules/assembly { points }
import ./attempt { Attempt, beats_in }
import ./bookmark { Bookmark }
import ./catalogue { designs }
import ./evening { Order, last_order }
import ./game { Game }
import ./kit { Kit }
import ./link { Link }
import ./quiz { Call, Quiz }
import ./turn { Hand, Phase }
import ./workshop { Choice, Workshop }

// An evening that's behind a link, or has caught up with another tab, isn't *taken up* until the
// player goes back to it or plays it here. Until then it can't count toward the best score.
pub type House {
  pub readonly game: Game,
  pub readonly workshop: Workshop? = none,
  pub readonly is_taken_up: Bool = true,
}
  // Nobody has hold of the evening's piece meanwhile, so no bar can go into it.
  claim @workshop is none or @game.attempt.turn.phase is not :holding(_)
  // The workshop never has a frame that the evening has yet to let go.
  claim if @workshop is some(workshop) {
    workshop.order != @game.evening.order or workshop.kit().piece < @game.evening.finished.size
  }

  claim every method except [catch_up, take_up, leave_workshop] { @is_taken_up == old @is_taken_up }

  // Nothing that's done in the workshop changes the evening. `tick` says what time does, and
  // `catch_up` what play in another tab does.
  claim every method except [tick, catch_up] {
    if (old @workshop) is not none { identical(@game, old @game) }
  }

  // Nothing ends a hold but letting go, an interruption, or later play in another tab.
  claim every method except [let_go, interrupt, tick, start_again, catch_up, take_up] {
    if old @is_holding() { identical(self, old self) }
  }

pub fn House.new(take game: Game) -> House { House { game } }

// A link opens the workshop in front of this game, unless that would give one of its frames away.
pub fn House.from_link(take game: Game, link: Link) -> House {
  require game.attempt.turn.phase is not :holding(_)
  claim identical(result.game, game) and result.is_taken_up == (result.workshop is none)
  claim if link.order != game.evening.order or link.piece < game.evening.finished.size {
    result.link() == link
  }

  is_to_come = link.order == game.evening.order and link.piece >= game.evening.finished.size
  if is_to_come { return House { game } }
  House { game, workshop: Workshop(link), is_taken_up: false }
}

// The piece that's in front of the player.
pub fn House.kit(self) -> read Kit {
  claim if @quiz() is some(quiz) {
    @attempt() is none and identical(result, quiz.kit)
  } else {
    @attempt() is some(attempt) and identical(result, attempt.kit)
  }

  if @workshop is some(workshop) { workshop.kit() } else { @game.attempt.kit }
}

// That piece has an attempt or a quiz, depending on the way that it's played.
pub fn House.attempt(self) -> read Attempt? {
  if @workshop is some(workshop) { workshop.attempt() } else { @game.attempt }
}

pub fn House.quiz(self) -> read Quiz? { @workshop?.quiz() }

pub fn House.pose(self) -> Pose {
  claim is_pose_of(@kit().frame(), result)
  claim if @kit().frame().stands() { is_at_rest(@kit().frame().joints, result) }

  if @workshop is some(workshop) { workshop.pose() } else { @game.attempt.pose() }
}

pub fn House.is_round_over(self) -> Bool {
  if @workshop is some(workshop) { workshop.is_round_over() } else { @game.attempt.is_judged }
}

// Bar by bar, nobody ever takes hold.
pub fn House.phase(self) -> Phase { @attempt()?.turn.phase else :ready }

pub fn House.is_holding(self) -> Bool { @phase() is :holding(_) }

// Practice isn't kept, and it mustn't put this evening in the place of one that is.
pub fn House.bookmark(self) -> Bookmark? {
  claim result == if @workshop is none { some(@game.bookmark()) } else { none }

  if @workshop is none { @game.bookmark() } else { none }
}

// Returns true if the kept evening is a later moment of this one, which then goes on from there.
pub fn House.catch_up(edit self, kept: Bookmark) -> Bool {
  claim result == (kept.could_be_played() and kept.is_later_than((old @game).bookmark()))
  claim if result { identical(some(@game), Game.resume(kept)) } else { identical(self, old self) }
  claim identical(@workshop, old @workshop) and if result { not @is_taken_up }

  // It loses no verdict, and it changes none.
  claim every at, piece in old @game.evening.finished {
    @game.evening.finished.get(at) is some(same)
      and same.added == piece.added
      and same.outcome == piece.outcome
  }

  if not kept.is_later_than(@game.bookmark()) { return false }
  @game = Game.resume(kept) else return false
  @is_taken_up = false
  true
}

pub fn House.take_up(edit self) {
  claim identical(self, House { ..old self, is_taken_up: old @is_taken_up or @workshop is none })

  if @workshop is none { @is_taken_up = true }
}

// Whether the evening's score is ready to count toward the best.
pub fn House.has_score_to_count(self) -> Bool { @is_taken_up and @game.evening.is_complete() }

// A link to the workshop's frame, which can be had at any time but during a hold.
pub fn House.link(self) -> Link? {
  claim (result is not none) == (@workshop is not none and not @is_holding())

  if @workshop is some(workshop) and not @is_holding() { workshop.link() } else { none }
}

// The page never calls this. It copies a link and opens it, for the sake of its claim.
// Whatever the sender has played, and whichever evening the friend has, a link never brings them
// another frame, other bars, or any of the sender's play.
pub fn as_a_friend_opens_it(sender: House, take evening: Game) -> House {
  require sender.link() is not none and evening.attempt.turn.phase is not :holding(_)
  claim if result.workshop is some(theirs) {
    sender.workshop is some(ours)
      and identical(theirs.kit().round, ours.kit().round)
      and theirs.kit().aids == ours.kit().aids
      and theirs.way() == ours.way()
      and theirs.is_fresh()
  }

  query = sender.link()?.query() else panic("the sender has a link")
  House.from_link(evening, Link.from_query(query) else panic("a link reads back"))
}

// Opens the workshop with the evening's kind of piece. `drawn` is a random order.
pub fn House.practice(edit self, drawn: Order) {
  claim identical(@game, old @game)
  claim if not old @is_holding() { @workshop is not none }
  claim if (old @workshop) is none and @workshop is some(workshop) {
    workshop.order != @game.evening.order
      and workshop.kit().piece == @game.attempt.kit.piece
      and workshop.kit().aids == @game.attempt.kit.aids
      and workshop.way() == :hold
      and workshop.is_fresh()
  }

  if @is_holding() or @workshop is not none { return }
  @workshop =
    Workshop(Link.usual(other_than([@game.evening.order], drawn), @game.attempt.kit.piece))
}

// Opens the workshop with the very frame of a piece that's had its verdict.
pub fn House.try_again(edit self, piece: Size) {
  claim identical(@game, old @game)
  claim if (old @workshop) is none
      and not old @is_holding()
      and piece < @game.evening.finished.size {
    @workshop is some(workshop)
      and @game.evening.finished[piece].is_of(workshop.kit().round)
      and workshop.order == @game.evening.order
      and workshop.kit().piece == piece
      and workshop.kit().aids == designs[piece].aids
      and workshop.way() == :hold
      and workshop.is_fresh()
  }

  if @is_holding() or @workshop is not none or piece >= @game.evening.finished.size { return }
  @workshop = Workshop(Link.usual(@game.evening.order, piece))
}

pub fn House.choose(edit self, choice: Choice, drawn: Order) {
  require if choice is :piece(piece) { piece < designs.size }
  claim identical(@game, old @game)
  claim if (old @workshop) is some(before) and not old @is_holding() {
    @workshop is some(after)
      and after.is_fresh()
      and (after.order != before.order) == (choice is :another | :piece(_))
  }

  if @is_holding() { return }
  if edit @workshop is some(workshop) {
    other = other_than([@game.evening.order, workshop.order], drawn)
    workshop.choose(choice, other)
  }
}

pub fn other_than(taken: [Order], drawn: Order) -> Order {
  claim not taken.has(result)

  var order = drawn
  while taken.has(order) { order = order % last_order + 1 }
  order
}

pub fn House.leave_workshop(edit self) {
  claim identical(@game, old @game)
  claim if not old @is_holding() { @workshop is none and @is_taken_up }

  if @is_holding() { return }
  @workshop = none
  @is_taken_up = true
}

pub fn House.take_hold(edit self, take hand: Hand) {
  claim @phase() == match old @phase() {
    :ready | :paused if @attempt() is not none => Phase.holding(hand)
    else => old @phase()
  }

  if edit @workshop is some(workshop) { workshop.take_hold(hand) } else { @game.take_hold(hand) }
}

pub fn House.interrupt(edit self) {
  claim @phase() == if old @is_holding() { Phase.paused } else { old @phase() }

  if edit @workshop is some(workshop) { workshop.interrupt() } else { @game.interrupt() }
}

// Returns true if that ended the turn.
pub fn House.let_go(edit self, hand: Hand) -> Bool {
  claim result
    == ((old self).attempt() is some(before)
      and before.turn.phase == :holding(hand)
      and not before.turn.is_mere_click())
  claim (@phase() == :released) == (result or (old @phase()) == :released)

  if edit @workshop is some(workshop) { workshop.let_go(hand) } else { @game.let_go(hand) }
}

// Returns true if a bar went in.
pub fn House.tick(edit self, elapsed: F64, is_slow: Bool) -> Bool {
  claim @phase() == old @phase()
  claim @kit().added == old @kit().added + if result { 1 } else { 0 }
  claim result
    == ((old self).attempt() is some(before)
      and @is_holding()
      and before.turn.added < before.turn.bar_count
      and before.turn.progress + beats_in(elapsed, @kit().piece, is_slow) >= 1.0)
  claim if (old self).attempt() is some(before) {
    @attempt() is some(after)
      and after.is_judged == (before.is_judged or after.seconds_alone >= 1.0)
      and if after.is_let_go() {
        identical(after.seconds_alone, before.seconds_alone + elapsed)
      }
  }

  // While the workshop is open, all that time can bring the evening is a verdict that was due.
  claim if @workshop is not none {
    identical(@game.attempt.turn, old @game.attempt.turn)
      and @game.attempt.kit.piece == old @game.attempt.kit.piece
      and @game.is_over == old @game.is_over
      and (identical(@game.evening, old @game.evening)
        or ((old @game).verdict() is none
          and (old @game).attempt.outcome() is some(outcome)
          and @game.evening.score() == old @game.evening.score() + points(outcome)))
  }

  has_landed = @game.tick(elapsed, is_slow)
  if edit @workshop is some(workshop) { workshop.tick(elapsed, is_slow) } else { has_landed }
}

pub fn House.replay(edit self, number: Size) {
  require number <= @kit().round.assembly.braces.size

  if edit @workshop is some(workshop) { workshop.replay(number) } else { @game.replay(number) }
}

// Returns true if a bar went in. Each bar takes one call.
pub fn House.call(edit self, call: Call) -> Bool {
  claim result == ((old self).quiz() is some(before) and before.is_asking)
  claim if (old self).quiz() is some(before) {
    @quiz() is some(after)
      and not after.is_asking
      and after.calls == if result { before.calls + [call] } else { before.calls }
  }

  if edit @workshop is some(workshop) { workshop.call(call) } else { false }
}

pub fn House.ask_next(edit self) {
  if edit @workshop is some(workshop) { workshop.ask_next() }
}

pub fn House.move_on(edit self) {
  if @workshop is none { @game.move_on() }
}

pub fn House.start_again(edit self, order: Order) {
  if @workshop is none { @game = Game(order) }
}
