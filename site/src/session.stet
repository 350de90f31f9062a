// The game in progress, and the clock that moves it. Its rules are in game/house.stet, and visit/
// has how the page opens it and keeps it up to date.
import browser
import ./game/catalogue { designs }
import ./game/evening { Order, last_order }
import ./game/house { House }
import ./game/quiz { Call }
import ./game/turn { Hand, Phase }
import ./game/workshop { Choice, Way }
import ./keeping/keepsakes
import ./keeping/kept_evening
import ./rules/holders { holders_of }
import ./sounds

// There's no house until the page has opened.
var house: House? = none

// Back or Forward has found the page behind the kept evening, and it's waiting for its reload.
var is_out_of_date = false

// Unless the page is open, the house is neither shown nor played.
pub live is_open = @house is not none and not @is_out_of_date

// These can be read before the page opens, as its keys and its tasks need to.
pub live is_practicing = @house?.workshop is not none
pub live has_score_to_count = @house?.has_score_to_count() else false
pub live way = @house?.workshop?.way() else Way.hold
pub live phase = @house?.phase() else Phase.ready
pub live verdict = @house?.attempt()?.verdict()

live shown = @house else panic("the rest are read only once the page has opened")

// The game changes at every frame, so views read these, and are drawn only when their part does.
pub live evening = @shown.game.evening
pub live is_over = @shown.game.is_over
pub live link = @shown.link()

// These are about the piece in front of the player, in the evening or in the workshop.
pub live piece = @shown.kit().piece
pub live aids = @shown.kit().aids
pub live round = @shown.kit().round
pub live design = designs[@piece]
pub live added = @shown.kit().added
pub live replayed = @shown.kit().replayed
pub live bars_shown = @shown.kit().bars_shown()
pub live frame = @shown.kit().frame()
pub live pose = @shown.pose()

// Once the round is over, there's nothing left to give away.
pub live is_round_over = @shown.is_round_over()

// These are about a hold.
pub live is_holding = @shown.is_holding()
pub live turn = @shown.attempt()?.turn
pub live steps_fallen = @shown.attempt()?.steps_fallen() else 0
pub live reaction = @shown.attempt()?.reaction()

// Bar by bar, these are the calls so far, which were right, and the bar that's waiting for its own.
live quiz = @shown.quiz()
pub live calls = @quiz?.calls else []
pub live marks = @quiz?.marks() else []
pub live asked = @quiz?.asked()

// The bars that held the ends of the one that's picked or has just been called, if it was
// redundant.
live explained = if @replayed is none { @quiz?.answered() } else { @replayed }

pub live holders = if @explained is some(number) {
  holders_of(@round.assembly, number)
} else {
  none
}

pub fn open(take opened: House) { @house = opened }

pub fn mark_out_of_date() { @is_out_of_date = true }

task keep_time {
  var last_frame = await Window.next_frame()
  loop {
    now = await Window.next_frame()

    // If the page stalls, the partner stalls with it.
    tick(min(now - last_frame, 100.0) / 1000.0)
    last_frame = now
  }
}

fn tick(elapsed: F64) {
  claim after House.tick(_, _, _) returned true { keep_or_catch_up called }

  if @house?.tick(elapsed, keepsakes.is_slow) != true { return }
  keep_or_catch_up()
  sounds.knock()
}

// Keeps this moment of the evening. If another tab has kept a later one, it catches up with that
// instead, and in the workshop there's nothing to keep. Only play calls this, so a tab that's
// merely open never replaces another's evening.
fn keep_or_catch_up() {
  claim after House.bookmark(_) returned some(bookmark) { kept_evening.store(bookmark) called }
  claim before kept_evening.store(bookmark) { House.bookmark returned some(bookmark) }
  claim after kept_evening.store(_) returned _ { kept_evening.back_up called }

  // However far the page has fallen behind, it never stores its moment over a later one.
  claim before kept_evening.store(bookmark) {
    last kept_evening.load returned kept
      and not (kept is some(other) and other.could_be_played() and other.is_later_than(bookmark))
  }

  if catch_up() { return }
  bookmark = @house?.bookmark() else return
  kept_evening.keep(bookmark)
  @house?.take_up()
}

// Returns true if the page had fallen behind the kept evening.
pub fn catch_up() -> Bool {
  claim never uses Storage.set

  kept = kept_evening.load() else return false
  @house?.catch_up(kept) == true
}

task pause_when_away {
  loop { await pause_on_leaving() }
}

// A key that's let go in another window is never reported. A test can only hide the tab, which
// sends both events, so it takes a claim to say that either is enough.
fn pause_on_leaving() {
  claim before Window.wait_for(events) { events.has("blur") and events.has("visibilitychange") }
  claim after Window.wait_for(_) returned _ { interrupt called }
  claim House.let_go never called

  await Window.wait_for(["blur", "visibilitychange"])
  interrupt()
}

pub fn take_hold(hand: Hand) {
  if not @is_open { return }
  sounds.wake()
  @house?.take_hold(hand)
  if @phase == :holding(hand) { keep_or_catch_up() }
}

pub fn interrupt() {
  claim @house is none or House.interrupt called

  @house?.interrupt()
}

pub fn let_go(hand: Hand) {
  claim after House.let_go(_, _) returned true { keep_or_catch_up called }

  sounds.wake()

  // If the page has fallen behind unawares, this release mustn't take the place of one that's kept.
  _ = catch_up()
  if @house?.let_go(hand) != true { return }
  keep_or_catch_up()
  if @house?.attempt()?.outcome() is some(outcome) { sounds.react_to(outcome) }
}

pub fn replay(number: Size) { @house?.replay(number) }

pub fn move_on() {
  @house?.move_on()
  keep_or_catch_up()
}

pub fn practice() { @house?.practice(random_order()) }

pub fn try_again(piece: Size) { @house?.try_again(piece) }

pub fn choose(choice: Choice) { @house?.choose(choice, random_order()) }

pub fn call(called: Call) {
  sounds.wake()
  if @house?.call(called) == true { sounds.knock() }
}

pub fn ask_next() { @house?.ask_next() }

pub fn leave_workshop() { @house?.leave_workshop() }

pub fn start_again(order: Order) {
  @house?.start_again(order)
  keep_or_catch_up()
}

pub fn random_order() -> Order { 1 + Random.below(last_order) }
