// The game in progress, and the clock that moves it. Its rules are in game/house.stet.
import browser
import router
import widgets/toasts
import ./game/catalogue { designs }
import ./game/evening { Order, last_order }
import ./game/game { Game }
import ./game/house { House, other_than }
import ./game/link { Link }
import ./game/quiz { Call }
import ./game/turn { Hand }
import ./game/workshop { Choice, Way }
import ./keepsakes
import ./rules/holders { holders_of }
import ./sounds

// While the page isn't open, the house is a stand-in or out of date, and is neither shown nor
// played.
var house = House(Game(1))
pub var is_open = false

// The game changes at every frame, so views read these, and are drawn only when their part does.
pub live evening = @house.game.evening
pub live is_over = @house.game.is_over
pub live is_practicing = @house.workshop is not none
pub live link = @house.link()

// These are about the piece in front of the player, in the evening or in the workshop.
pub live piece = @house.attempt().piece
pub live help = @house.attempt().help
pub live round = @house.attempt().round
pub live design = designs[@piece]
pub live turn = @house.attempt().turn
pub live added = @house.quiz()?.calls.size else @turn.added
pub live phase = @turn.phase
pub live is_holding = @house.is_holding()

pub live replayed = if @house.quiz() is some(quiz) {
  quiz.replayed
} else {
  @house.attempt().replayed
}

pub live bars_shown = @house.quiz()?.bars_shown() else @house.attempt().bars_shown()
pub live frame = @house.frame()
pub live pose = @house.pose()
pub live steps_fallen = @house.attempt().steps_fallen()
pub live reaction = @house.attempt().reaction()
pub live verdict = @house.attempt().verdict()

// Once the round is over, there's nothing left to give away.
pub live is_judged = @verdict is not none or @house.quiz()?.is_over() == true

// Bar by bar, these are the calls so far, which were right, and the bar that's waiting for its own.
pub live way = @house.workshop?.way() else Way.hold
pub live calls = @house.quiz()?.calls else []
pub live marks = @house.quiz()?.marks() else []
pub live asked = if @house.quiz()?.is_asking == true { some(@added + 1) } else { none }

// The bars that held the ends of the one that's picked or has just been called, if it was
// redundant.
live explained = if @way == :bar_by_bar and @asked is none { some(@bars_shown) } else { @replayed }

pub live holders = if @explained is some(number) {
  holders_of(@round.assembly, number)
} else {
  none
}

task keep_time {
  var last_frame = await Window.next_frame()
  loop {
    now = await Window.next_frame()

    // If the page stalls, the partner stalls with it.
    tick(min(now - last_frame, 100.0) / 1000.0)
    last_frame = now
  }
}

fn tick(elapsed: F64) {
  claim after House.tick(_, _, _) returned true { keep_or_catch_up called }

  if not @house.tick(elapsed, keepsakes.is_slow) { return }
  keep_or_catch_up()
  sounds.knock()
}

// Keeps this moment of the evening. If another tab has kept a later one, it catches up with that
// instead, and in the workshop there's nothing to keep. Only play calls this, so a tab that's
// merely open never replaces another's evening.
fn keep_or_catch_up() {
  claim after House.bookmark(_) returned some(bookmark) { keepsakes.keep_evening(bookmark) called }
  claim before keepsakes.keep_evening(bookmark) { House.bookmark returned some(bookmark) }
  claim after keepsakes.keep_evening(_) returned _ { keepsakes.back_up_evening called }

  // However far the page has fallen behind, it never stores its moment over a later one.
  claim before keepsakes.keep_evening(bookmark) {
    last keepsakes.kept_evening returned kept
      and not (kept is some(other) and other.could_be_played() and other.is_later_than(bookmark))
  }

  if catch_up() { return }
  bookmark = @house.bookmark() else return
  keepsakes.keep_evening(bookmark)
  keepsakes.back_up_evening()
  @house.take_up()
}

// Returns true if the page had fallen behind the kept evening.
fn catch_up() -> Bool {
  claim never uses Storage.set

  kept = keepsakes.kept_evening() else return false
  @house.catch_up(kept)
}

// A hidden tab waits until it's shown, since dealing its pieces again could stall the one in use.
task follow_other_tabs {
  loop {
    await Window.wait_for(["storage", "visibilitychange", "focus"])
    if @is_open and Window.is_visible() and catch_up() { keepsakes.read_again() }
  }
}

// An evening may be complete as the page opens, if a reload came before its last verdict. Behind
// a link or after catching up it has to wait, since neither of those changes the best score.
task count_when_complete {
  run while @house.has_score_to_count()

  note_best_score()
}

fn note_best_score() {
  if @evening.is_complete() { keepsakes.note_score(@evening) }
}

// Back and Forward can bring the page back just as it was left, however much has been played since.
task reload_if_left_behind {
  loop {
    await Window.wait_for(["pagehide"])
    left_with = keepsakes.kept_evening()
    await Window.wait_for(["pageshow"])
    if keepsakes.kept_evening() != left_with { @is_open = false }
    if not @is_open { window.location.reload() }
  }
}

task pause_when_away {
  loop { await pause_on_leaving() }
}

// A key that's let go in another window is never reported. A test can only hide the tab, which
// sends both events, so it takes a claim to say that either is enough.
fn pause_on_leaving() {
  claim before Window.wait_for(events) { events.has("blur") and events.has("visibilitychange") }
  claim after Window.wait_for(_) returned _ { House.interrupt called }
  claim House.let_go never called

  await Window.wait_for(["blur", "visibilitychange"])
  interrupt()
}

pub fn take_hold(hand: Hand) {
  if not @is_open { return }
  sounds.wake()
  @house.take_hold(hand)
  if @house.attempt().turn.phase == :holding(hand) { keep_or_catch_up() }
}

pub fn interrupt() { @house.interrupt() }

pub fn let_go(hand: Hand) {
  claim after House.let_go(_, _) returned true { keep_or_catch_up called }

  sounds.wake()

  // If the page has fallen behind unawares, this release mustn't take the place of one that's kept.
  _ = catch_up()
  if not @house.let_go(hand) { return }
  keep_or_catch_up()
  if @house.attempt().outcome() is some(outcome) { sounds.react_to(outcome) }
}

pub fn replay(number: Size) { @house.replay(number) }

pub fn move_on() {
  @house.move_on()
  keep_or_catch_up()
}

pub fn practice() { @house.practice(random_order()) }

pub fn try_again(piece: Size) { @house.try_again(piece) }

pub fn choose(choice: Choice) { @house.choose(choice, random_order()) }

pub fn call(called: Call) {
  sounds.wake()
  if @house.call(called) { sounds.knock() }
}

pub fn ask_next() { @house.ask_next() }

pub fn leave_workshop() { @house.leave_workshop() }

// The old order leaves the address, so that a reload doesn't bring it back. The new one isn't the
// kept evening's, or it would catch up with that.
pub fn start_again() {
  note_best_score()
  if router.query("order") is not none { router.replace("?") }
  kept_order = keepsakes.kept_evening()?.order else @evening.order
  @house.start_again(other_than([kept_order], random_order()))
  keep_or_catch_up()
}

// Nothing is decided until whatever a killed browser lost is back. A browser that never answers
// is taken to have refused, so that the game still plays.
task open_page {
  recovered = await race(
    () => await keepsakes.recover(),
    () => {
      await sleep(5s)
      none
    },
  )

  @house = opening_house()
  @is_open = true
  use_up_link()

  // A backup that couldn't be read may still be there, and a fresh evening mustn't take its place.
  if recovered is some(backup) and backup.evening != keepsakes.kept_evening() {
    keepsakes.back_up_evening()
  }
}

fn opening_house() -> House {
  linked = link_in_address() else return House(opening_game(random_order()))
  House.from_link(opening_game(other_than([linked.order], random_order())), linked)
}

// `drawn` is the order to open if neither the address nor a kept evening has one.
fn opening_game(drawn: Order) -> Game {
  // Opening the page, by a link or not, never replaces an evening that could be brought back.
  claim before keepsakes.keep_evening(_) {
    keepsakes.kept_evening returned none or Game.resume returned none
  }

  linked = order_in_address()
  kept = keepsakes.kept_evening()
  if kept is some(bookmark) and (linked is none or linked == bookmark.order) {
    if Game.resume(bookmark) is some(resumed) { return resumed }
  }

  if linked is some(order) { return Game(order) }

  // There's no evening to lose, and the address doesn't have this one's number.
  fresh = Game(drawn)
  keepsakes.keep_evening(fresh.bookmark())
  fresh
}

// A link to a frame is used once. It leaves the address, so that a reload goes to the evening.
fn use_up_link() {
  if router.query("practice") is none { return }
  if not @is_practicing { toasts.show(why_not_opened(), kind: :warning, duration: 10s) }
  if order_in_address() is some(order) {
    router.replace("?order={order}")
  } else {
    router.replace("?")
  }
}

fn why_not_opened() -> Text {
  linked = link_in_address() else return "That link was damaged, so here's the evening instead."
  "That link's frame is still to come in this evening. Open it again once you've let go of {designs[linked.piece].name}."
}

fn link_in_address() -> Link? {
  Link.from_query(try window.location.search.strip_prefix("?"))
}

fn order_in_address() -> Order? { Order.of(try router.query("order")?.to_int()) }

fn random_order() -> Order { 1 + Random.below(last_order) }
