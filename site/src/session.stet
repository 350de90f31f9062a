// The game in progress, and the clock that moves it. Its rules are in game/game.stet.
import router
import ./game/catalogue { designs }
import ./game/evening { Order, last_order }
import ./game/game { Game }
import ./game/turn { Hand }
import ./keepsakes
import ./sounds

var game = Game(order_in_address() else random_order())

// The game changes at every frame, so views read these, and are drawn only when their part does.
pub live evening = @game.evening
pub live piece = @game.piece
pub live is_over = @game.is_over
pub live round = @game.round
pub live design = designs[@piece]
pub live turn = @game.turn
pub live added = @turn.added
pub live phase = @turn.phase
pub live replayed = @game.replayed
pub live bars_shown = @game.bars_shown()
pub live frame = @game.frame()
pub live pose = @game.pose()
pub live steps_fallen = @game.steps_fallen()
pub live reaction = @game.reaction()
pub live verdict = @game.verdict()

task keep_time {
  var last_frame = await Window.next_frame()
  loop {
    now = await Window.next_frame()

    // If the page stalls, the partner stalls with it.
    tick(min(now - last_frame, 100.0) / 1000.0)
    last_frame = now
  }
}

fn tick(elapsed: F64) {
  was_complete = @game.evening.is_complete()
  if @game.tick(elapsed, keepsakes.is_slow) { sounds.knock() }
  if @game.evening.is_complete() and not was_complete {
    keepsakes.note_score(@game.evening.score())
  }
}

task pause_when_away {
  loop { await pause_on_leaving() }
}

// A key that's let go in another window is never reported. A test can only hide the tab, which
// sends both events, so it takes a claim to say that either is enough.
fn pause_on_leaving() {
  claim before Window.wait_for(events) { events.has("blur") and events.has("visibilitychange") }
  claim after Window.wait_for(_) returned _ { Game.interrupt called }
  claim Game.let_go never called

  await Window.wait_for(["blur", "visibilitychange"])
  interrupt()
}

pub fn take_hold(hand: Hand) {
  sounds.wake()
  @game.take_hold(hand)
}

pub fn interrupt() { @game.interrupt() }

pub fn let_go(hand: Hand) {
  sounds.wake()
  if @game.let_go(hand) and @game.outcome() is some(outcome) { sounds.react_to(outcome) }
}

pub fn replay(number: Size) { @game.replay(number) }

pub fn move_on() { @game.move_on() }

// The old order leaves the address, so that a reload doesn't bring it back.
pub fn start_again() {
  if router.query("order") is not none { router.replace("?") }
  @game = Game(random_order())
}

fn order_in_address() -> Order? { Order.of(try router.query("order")?.to_int()) }

fn random_order() -> Order { 1 + Random.below(last_order) }
