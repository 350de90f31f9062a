// Which evening the player gets, as the page opens and when they start again.
import widgets/toasts
import /site/src/game/evening { Order }
import /site/src/game/game { Game }
import /site/src/game/house { House, other_than }
import /site/src/keeping/best_score
import /site/src/keeping/kept_evening
import /site/src/manual/words
import /site/src/session { random_order }
import ./address
import ./counting

// Nothing is decided until whatever a killed browser lost is back. A browser that never answers
// is taken to have refused, so that the game still plays.
task open_page {
  await race(() => await recover(), () => await sleep(5s))
  session.open(opening_house())
  use_up_link()
}

fn recover() {
  await best_score.settle_with_backup()
  await kept_evening.settle_with_backup()
}

fn opening_house() -> House {
  linked = address.link() else return House(opening_game(random_order()))
  House.from_link(opening_game(other_than([linked.order], random_order())), linked)
}

// `drawn` is the order to open if neither the address nor a kept evening has one.
fn opening_game(drawn: Order) -> Game {
  // Opening the page, by a link or not, never replaces an evening that could be brought back.
  claim before kept_evening.store(_) {
    kept_evening.load returned none or Game.resume returned none
  }

  linked = address.order()
  kept = kept_evening.load()
  if kept is some(bookmark) and (linked is none or linked == bookmark.order) {
    if Game.resume(bookmark) is some(resumed) { return resumed }
  }

  if linked is some(order) { return Game(order) }

  // There's no evening to lose, and the address doesn't have this one's number.
  fresh = Game(drawn)
  kept_evening.keep_unplayed(fresh.bookmark())
  fresh
}

// A link to a frame is used once. It leaves the address, so that a reload goes to the evening.
fn use_up_link() {
  if not address.has_link() { return }
  if not session.is_practicing {
    toasts.show(words.why_not_opened(address.link()), kind: :warning, duration: 10s)
  }

  address.drop_link()
}

// The old order leaves the address, so that a reload doesn't bring it back. The new one isn't the
// kept evening's, or it would catch up with that.
pub fn start_again() {
  counting.count_if_complete()
  address.drop_order()
  kept_order = kept_evening.load()?.order else session.evening.order
  session.start_again(other_than([kept_order], random_order()))
}
