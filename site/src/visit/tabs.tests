// Several tabs at once. In order 2, the decisive bars of TYSTNAD and NÄHÄ are 9 and 5.
import test_tabs { BrowserTab, open_tab, wait }
import /site/src/playing {
  at_start, best_score, hold_for, in_order_2, last_bar_in, open_at, open_game, open_saved, order_2,
  place, stored, text_of, wait_for_bar,
}

with test_tabs

const let_go_early = `{"order":2,"releases":[6,4],"place":"verdict"}`
const link = "/?practice=1&piece=2&aids=4&way=bars"

fn play_on(tab: BrowserTab) {
  hold_for(tab, 4)
  tab.click("Next piece")
  hold_for(tab, 3)
}

test "each tab has caught up with the other by the time that the player returns to it" {
  set_time_limit(120s)
  first = open_saved(order_2)
  first.hide()
  second = open_at(link)
  second.click("Back to the evening")
  play_on(second)
  second.hide()
  first.show()
  expect place(first) == "100 | ENVIS | Too soon | +0"
  first.click("Next piece")
  hold_for(first, 5)
  second.show()
  expect place(second) == "200 | NÄHÄ | Right on time | +100"
}

test "catching up doesn't disturb a round in the workshop" {
  set_time_limit(120s)
  first = open_saved(order_2, address: link)
  first.click("Helps")
  first.hide()
  play_on(open_at("/"))
  first.show()
  expect text_of(first, ".answer") == "Right. Bar 1 helps, but the frame can still move."
  first.click("Back to the evening")
  expect place(first) == "100 | ENVIS | Too soon | +0"
}

test "tabs on different orders stay apart, and the one last played is kept" {
  set_time_limit(120s)
  first = open_saved(order_2)
  first.hide()
  hold_for(open_at("/?order=1"), 7)
  first.show()
  expect place(first) == in_order_2
  hold_for(first, 9)
  first.reload()
  expect place(first) == "200 | TYSTNAD | Right on time | +100"
}

// Some moments of one evening, from first to last, as each is kept and as it's shown.
const moments: List<(Text, Text)> = [
  (`{"order":2,"releases":[],"place":{"in_hand":0}}`, at_start),
  (`{"order":2,"releases":[],"place":{"in_hand":2}}`, "0 | VINGLA | 2 | Hold to carry on"),
  (`{"order":2,"releases":[6],"place":"verdict"}`, "100 | VINGLA | Right on time | +100"),
  (`{"order":2,"releases":[6],"place":{"in_hand":0}}`, "100 | TYSTNAD | 0 | Press and hold"),
  (order_2, in_order_2),
  (let_go_early, "100 | TYSTNAD | Too soon | +0"),
]

test "a tab follows a later moment and never an earlier one, and stores nothing either way" {
  set_time_limit(120s)
  own = each(0..moments.size)
  tab = open_saved(moments[own].0)
  for at, (kept, _) in moments {
    tab.store(:local, "evening", kept)
    before = stored(tab)
    wait(1200ms)
    expect place(tab) == moments[max(own, at)].1 and stored(tab) == before
  }
}

test "a tab that heard nothing catches up when it's shown or played, and loses no later play" {
  set_time_limit(120s)
  (own, step) =
    each((0, "Space"), (1, "show"), (2, "Next piece"), (3, "Space"), (4, "Space"), (4, "let go"))
  tab = open_saved(moments[own].0)
  if step == "let go" { tab.key_down("space") }
  if step == "show" { tab.hide() }
  wait(1s)
  tab.store(:local, "evening", let_go_early, is_heard: false)
  before = stored(tab)
  match step {
    "show" => tab.show()
    "Space" => hold_and_lift(tab)
    "let go" => tab.key_up("space")
    else => tab.click(step)
  }

  wait(1200ms)
  expect place(tab) == "100 | TYSTNAD | Too soon | +0" and stored(tab) == before
}

fn hold_and_lift(tab: BrowserTab) {
  tab.key_down("space")
  wait(4s)
  tab.key_up("space")
}

test "a tab goes its own way if the kept evening is another, or couldn't have been played" {
  set_time_limit(120s)
  kept = each(
    `{"order":1,"releases":[6,4],"place":"verdict"}`,
    `{"order":2,"releases":[5,4],"place":"verdict"}`,
    `{"order":2,"releases":[6,99],"place":"verdict"}`,
    `{"order":2,"releases":[6],"place":{"in_hand":99}}`,
    `{"order":2,"releases":[6,4`,
  )
  tab = open_saved(order_2)
  tab.store(:local, "evening", kept)
  expect place(tab) == in_order_2
  hold_for(tab, 4)
  expect tab.stored(:local, "evening") == let_go_early
}

// The other tab was closed in the second between the last release and its verdict.
test "an evening that's caught up with counts toward the best score once the player takes it up" {
  set_time_limit(120s)
  (address, steps) = each(
    ("/", "Call it a night"),
    ("/", "Start over|Yes, start over"),
    ("/?practice=2&piece=1", "Back to the evening"),
  )
  tab = open_saved(last_bar_in, address: address)
  tab.store(:local, "evening", `{"order":1,"releases":[7,6,6,5,8,8,8],"place":"verdict"}`)
  wait(2s)
  expect best_score(tab) == 0
  for step in steps.split('|') { tab.click(step) }
  expect best_score(tab) == 700
}

test "a press on Back to the evening that's refused during a hold takes nothing up" {
  set_time_limit(120s)
  tab = open_saved(last_bar_in, address: each("/", "/?practice=2&piece=1"))
  if tab.is_visible("Practice") { tab.click("Practice") }
  tab.key_down("space")
  tab.store(:local, "evening", `{"order":1,"releases":[7,6,6,5,8,8,8],"place":"verdict"}`)
  wait(1s)
  tab.fire_event("Back to the evening", "click")
  tab.key_up("space")
  expect best_score(tab) == 0
  tab.click("Back to the evening")
  expect best_score(tab) == 700
}

test "a tab that catches up with the receipt has the best score too, heard or not" {
  set_time_limit(120s)
  is_heard = each(true, false)
  tab = open_saved(last_bar_in)
  tab.hide()
  receipt = `{"order":1,"releases":[7,6,6,5,8,8,8],"place":"receipt"}`
  tab.store(:local, "evening", receipt, is_heard: is_heard)
  tab.store(:local, "keepsakes", `{"best_score":700,"is_muted":true}`, is_heard: is_heard)
  tab.show()
  expect text_of(tab, "#total, #best") == "700 of 700 | Your best evening so far: 700"
}

test "two orders play at once without changing each other, and the one last played is kept" {
  set_time_limit(120s)
  first = open_game(1)
  second = open_at("/?order=2")
  first.key_down("space")
  wait_for_bar(first, 6)
  expect place(second) == at_start
  second.key_down("space")
  wait_for_bar(first, 7)
  first.key_up("space")
  wait(500ms)
  second.key_up("space")

  // The first tab's verdict shows after the second's release, but that isn't play.
  second.hide()
  wait(2s)
  second.show()
  wait(2s)
  expect place(first) == "100 | VINGLA | Right on time | +100"
  expect place(second) == "0 | VINGLA | Too soon | +0"
  expect place(open_tab("/")) == place(second)
}

test "two tabs that hold the same piece at once make one release, and score it once" {
  set_time_limit(120s)
  first = open_game(1)
  second = open_at("/?order=1")
  first.key_down("space")
  wait_for_bar(first, 6)
  wait(1s)
  expect place(second) == "0 | VINGLA | 6 | Hold to carry on"
  second.key_down("space")
  wait_for_bar(first, 7)
  first.key_up("space")
  wait(4s)
  second.key_up("space")
  for tab in [first, second, open_tab("/")] {
    expect place(tab) == "100 | VINGLA | Right on time | +100"
  }
}

test "practice in one tab leaves the kept evening to another that's playing at the same time" {
  set_time_limit(120s)
  playing = open_game(1)
  practicing = open_at("/")
  practicing.click("Practice")
  playing.key_down("space")
  practicing.key_down("space")
  wait_for_bar(playing, 2)
  playing.key_up("space")
  wait_for_bar(practicing, 3)
  practicing.key_up("space")
  practicing.click("Back to the evening")
  expect place(practicing) == at_start
  expect place(open_tab("/")) == "0 | VINGLA | Too soon | +0"
}

test "a link that's played in one tab leaves the kept evening to another that's playing" {
  set_time_limit(120s)
  playing = open_saved(order_2)
  playing.key_down("space")
  linked = open_at("/?practice=1&piece=1")
  linked.key_down("space")
  wait_for_bar(playing, 4)
  playing.key_up("space")
  wait_for_bar(linked, 3)
  linked.key_up("space")
  linked.click("Back to the evening")
  expect place(linked) == "100 | TYSTNAD | Too soon | +0"
  expect place(open_tab("/")) == "100 | TYSTNAD | Too soon | +0"
}
