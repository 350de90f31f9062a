// The backups. A simulated browser can't be killed, so these put local storage back by hand.
import test_tabs { BrowserTab }
import /site/src/playing { at_start, hold_for, open_saved, order_2, place, receipt_of_460, text_of }

with test_tabs

// Local storage goes back to having just this evening, and the page is opened again.
fn lose_all_but(tab: BrowserTab, evening: Str) {
  for key in tab.stored_keys(:local) { tab.store(:local, key, none, is_heard: false) }
  tab.store(:local, "evening", evening, is_heard: false)
  tab.reload()
}

fn backup_of(tab: BrowserTab, key: Str) -> Text { tab.stored_file(key)?.text() else "" }

test "a backup that's behind, damaged or missing gives way, and is made again" {
  set_time_limit(120s)
  tab = open_saved(order_2)
  behind = backup_of(tab, "evening")
  tab.click("Start over")
  tab.click("Yes, start over")
  hold_for(tab, 1)
  if each(some(behind), some(`{"stamp":`), none) is some(text) {
    tab.store_file("evening", text.bytes)
  } else {
    tab.store_file("evening", none)
  }

  tab.reload()
  expect place(tab) == "0 | VINGLA | Too soon | +0"
  lose_all_but(tab, order_2)
  expect place(tab) == "0 | VINGLA | Too soon | +0"
}

test "a second go at an order comes back, though the first had got further" {
  set_time_limit(120s)
  tab = open_saved(order_2)
  tab.click("Start over")
  tab.click("Yes, start over")
  tab.visit("/?order=2")
  hold_for(tab, 6)
  lose_all_but(tab, order_2)
  expect place(tab) == "100 | VINGLA | Right on time | +100"
}

test "a backup that was made when the clock was far ahead doesn't outrank later play" {
  set_time_limit(120s)
  tab = open_saved(order_2)
  ahead = `{"stamp":4102444800000,"evening":{"order":1,"releases":[7],"place":"verdict"}}`
  tab.store_file("evening", ahead.bytes)
  tab.reload()
  expect place(tab) == "100 | VINGLA | Right on time | +100"
  tab.click("Start over")
  tab.click("Yes, start over")
  tab.store_file("evening", ahead.bytes)
  tab.reload()
  expect place(tab) == at_start
}

test "the best score is the highest of the kept one, its backup and the evening's" {
  set_time_limit(120s)
  (stored, backed_up, best) =
    each((500, "600", 600), (600, "500", 600), (300, "400", 460), (500, "x", 500))
  tab = open_saved(order_2)
  tab.store_file("best-score", backed_up.bytes)
  tab.store(:local, "keepsakes", "\{\"best_score\":{stored}}", is_heard: false)
  tab.store(:local, "evening", receipt_of_460, is_heard: false)
  tab.reload()
  expect text_of(tab, "#best") == "Your best evening so far: {best}"
  expect backup_of(tab, "best-score") == "{best}"
}
