// The game in progress, and the clock that moves it. Its rules are in game/game.stet.
import router
import ./game/catalogue { designs }
import ./game/evening { Order, last_order }
import ./game/game { Game }
import ./game/turn { Hand }
import ./keepsakes
import ./rules/holders { holders_of }
import ./sounds

var game = opening_game()

// The game changes at every frame, so views read these, and are drawn only when their part does.
pub live evening = @game.evening
pub live piece = @game.attempt.piece
pub live is_over = @game.is_over
pub live round = @game.attempt.round
pub live design = designs[@piece]
pub live turn = @game.attempt.turn
pub live added = @turn.added
pub live phase = @turn.phase
pub live replayed = @game.attempt.replayed
pub live bars_shown = @game.attempt.bars_shown()
pub live frame = @game.attempt.frame()
pub live pose = @game.attempt.pose()
pub live steps_fallen = @game.attempt.steps_fallen()
pub live reaction = @game.attempt.reaction()
pub live verdict = @game.verdict()

// The bars that held the ends of the one that's picked, if it was redundant.
pub live holders = if @replayed is some(number) {
  holders_of(@round.assembly, number)
} else {
  none
}

task keep_time {
  var last_frame = await Window.next_frame()
  loop {
    now = await Window.next_frame()

    // If the page stalls, the partner stalls with it.
    tick(min(now - last_frame, 100.0) / 1000.0)
    last_frame = now
  }
}

fn tick(elapsed: F64) {
  claim after Game.tick(_, _, _) returned true { keep called }

  if not @game.tick(elapsed, keepsakes.is_slow) { return }
  keep()
  sounds.knock()
}

// Only play calls this, so a tab that's merely open never replaces another's evening.
fn keep() { keepsakes.keep_evening(@game.bookmark()) }

// An evening may be complete as the page opens, if a reload came before its last verdict.
task note_best_score {
  restart on @evening.is_complete()

  if @evening.is_complete() { keepsakes.note_score(@evening) }
}

task pause_when_away {
  loop { await pause_on_leaving() }
}

// A key that's let go in another window is never reported. A test can only hide the tab, which
// sends both events, so it takes a claim to say that either is enough.
fn pause_on_leaving() {
  claim before Window.wait_for(events) { events.has("blur") and events.has("visibilitychange") }
  claim after Window.wait_for(_) returned _ { Game.interrupt called }
  claim Game.let_go never called

  await Window.wait_for(["blur", "visibilitychange"])
  interrupt()
}

pub fn take_hold(hand: Hand) {
  sounds.wake()
  @game.take_hold(hand)
  if @game.attempt.turn.phase == :holding(hand) { keep() }
}

pub fn interrupt() { @game.interrupt() }

pub fn let_go(hand: Hand) {
  claim after Game.let_go(_, _) returned true { keep called }

  sounds.wake()
  if not @game.let_go(hand) { return }
  keep()
  if @game.attempt.outcome() is some(outcome) { sounds.react_to(outcome) }
}

pub fn replay(number: Size) { @game.replay(number) }

pub fn move_on() {
  @game.move_on()
  keep()
}

// The old order leaves the address, so that a reload doesn't bring it back.
pub fn start_again() {
  if router.query("order") is not none { router.replace("?") }
  @game = Game(random_order())
  keep()
}

fn opening_game() -> Game {
  linked = order_in_address()
  kept = keepsakes.kept_evening()
  if kept is some(bookmark) and (linked is none or linked == bookmark.order) {
    if Game.resume(bookmark) is some(resumed) { return resumed }
  }

  if linked is some(order) { return Game(order) }

  // There's no evening to lose, and the address doesn't have this one's number.
  fresh = Game(random_order())
  keepsakes.keep_evening(fresh.bookmark())
  fresh
}

fn order_in_address() -> Order? { Order.of(try router.query("order")?.to_int()) }

fn random_order() -> Order { 1 + Random.below(last_order) }
