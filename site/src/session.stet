// The game in progress, and the clock that moves it. Its rules are in game/house.stet, and visit/
// has how the page opens it and keeps it up to date.
import browser
import ./game/catalogue { designs }
import ./game/evening { Order, last_order }
import ./game/house { House }
import ./game/quiz { Call }
import ./game/turn { Hand }
import ./game/workshop { Choice, Way }
import ./keepsakes
import ./rules/holders { holders_of }
import ./sounds
import ./game/game { Game }

// While the page isn't open, the house is a stand-in or out of date, and is neither shown nor
// played.
var house = House(Game(1))
pub var is_open = false

// The game changes at every frame, so views read these, and are drawn only when their part does.
pub live evening = @house.game.evening
pub live is_over = @house.game.is_over
pub live is_practicing = @house.workshop is not none
pub live has_score_to_count = @house.has_score_to_count()
pub live link = @house.link()

// These are about the piece in front of the player, in the evening or in the workshop.
pub live piece = @house.attempt().piece
pub live help = @house.attempt().help
pub live round = @house.attempt().round
pub live design = designs[@piece]
pub live turn = @house.attempt().turn
pub live added = @house.quiz()?.calls.size else @turn.added
pub live phase = @turn.phase
pub live is_holding = @house.is_holding()

pub live replayed = if @house.quiz() is some(quiz) {
  quiz.replayed
} else {
  @house.attempt().replayed
}

pub live bars_shown = @house.quiz()?.bars_shown() else @house.attempt().bars_shown()
pub live frame = @house.frame()
pub live pose = @house.pose()
pub live steps_fallen = @house.attempt().steps_fallen()
pub live reaction = @house.attempt().reaction()
pub live verdict = @house.attempt().verdict()

// Once the round is over, there's nothing left to give away.
pub live is_judged = @verdict is not none or @house.quiz()?.is_over() == true

// Bar by bar, these are the calls so far, which were right, and the bar that's waiting for its own.
pub live way = @house.workshop?.way() else Way.hold
pub live calls = @house.quiz()?.calls else []
pub live marks = @house.quiz()?.marks() else []
pub live asked = if @house.quiz()?.is_asking == true { some(@added + 1) } else { none }

// The bars that held the ends of the one that's picked or has just been called, if it was
// redundant.
live explained = if @way == :bar_by_bar and @asked is none { some(@bars_shown) } else { @replayed }

pub live holders = if @explained is some(number) {
  holders_of(@round.assembly, number)
} else {
  none
}

pub fn open(take opened: House) {
  @house = opened
  @is_open = true
}

pub fn shut() { @is_open = false }

task keep_time {
  var last_frame = await Window.next_frame()
  loop {
    now = await Window.next_frame()

    // If the page stalls, the partner stalls with it.
    tick(min(now - last_frame, 100.0) / 1000.0)
    last_frame = now
  }
}

fn tick(elapsed: F64) {
  claim after House.tick(_, _, _) returned true { keep_or_catch_up called }

  if not @house.tick(elapsed, keepsakes.is_slow) { return }
  keep_or_catch_up()
  sounds.knock()
}

// Keeps this moment of the evening. If another tab has kept a later one, it catches up with that
// instead, and in the workshop there's nothing to keep. Only play calls this, so a tab that's
// merely open never replaces another's evening.
fn keep_or_catch_up() {
  claim after House.bookmark(_) returned some(bookmark) { keepsakes.keep_evening(bookmark) called }
  claim before keepsakes.keep_evening(bookmark) { House.bookmark returned some(bookmark) }
  claim after keepsakes.keep_evening(_) returned _ { keepsakes.back_up_evening called }

  // However far the page has fallen behind, it never stores its moment over a later one.
  claim before keepsakes.keep_evening(bookmark) {
    last keepsakes.kept_evening returned kept
      and not (kept is some(other) and other.could_be_played() and other.is_later_than(bookmark))
  }

  if catch_up() { return }
  bookmark = @house.bookmark() else return
  keepsakes.keep_evening(bookmark)
  keepsakes.back_up_evening()
  @house.take_up()
}

// Returns true if the page had fallen behind the kept evening.
pub fn catch_up() -> Bool {
  claim never uses Storage.set

  kept = keepsakes.kept_evening() else return false
  @house.catch_up(kept)
}

task pause_when_away {
  loop { await pause_on_leaving() }
}

// A key that's let go in another window is never reported. A test can only hide the tab, which
// sends both events, so it takes a claim to say that either is enough.
fn pause_on_leaving() {
  claim before Window.wait_for(events) { events.has("blur") and events.has("visibilitychange") }
  claim after Window.wait_for(_) returned _ { House.interrupt called }
  claim House.let_go never called

  await Window.wait_for(["blur", "visibilitychange"])
  interrupt()
}

pub fn take_hold(hand: Hand) {
  if not @is_open { return }
  sounds.wake()
  @house.take_hold(hand)
  if @house.attempt().turn.phase == :holding(hand) { keep_or_catch_up() }
}

pub fn interrupt() { @house.interrupt() }

pub fn let_go(hand: Hand) {
  claim after House.let_go(_, _) returned true { keep_or_catch_up called }

  sounds.wake()

  // If the page has fallen behind unawares, this release mustn't take the place of one that's kept.
  _ = catch_up()
  if not @house.let_go(hand) { return }
  keep_or_catch_up()
  if @house.attempt().outcome() is some(outcome) { sounds.react_to(outcome) }
}

pub fn replay(number: Size) { @house.replay(number) }

pub fn move_on() {
  @house.move_on()
  keep_or_catch_up()
}

pub fn practice() { @house.practice(random_order()) }

pub fn try_again(piece: Size) { @house.try_again(piece) }

pub fn choose(choice: Choice) { @house.choose(choice, random_order()) }

pub fn call(called: Call) {
  sounds.wake()
  if @house.call(called) { sounds.knock() }
}

pub fn ask_next() { @house.ask_next() }

pub fn leave_workshop() { @house.leave_workshop() }

pub fn start_again(order: Order) {
  @house.start_again(order)
  keep_or_catch_up()
}

pub fn random_order() -> Order { 1 + Random.below(last_order) }
