// Opening a link to one frame.
import test_tabs { BrowserTab, css, open_tab, wait }
import /site/src/playing {
  at_start, best_score, chosen, drawn_bars, hold_for, in_order_2, is_frame_of, kept_order,
  last_bar_in, open_at, open_game, open_saved, order_2, place, text_of, wait_for_bar,
}

with test_tabs

fn notices(tab: BrowserTab) -> Text { text_of(tab, ".toasts [data-kind]").replace(" ×", "") }

test "a link opens its frame in front of the kept evening, which stays as it was" {
  set_time_limit(120s)
  tab = open_saved(order_2, address: "/?practice=1&piece=2&aids=4&way=bars")
  expect chosen(tab) == "TYSTNAD | No aids | Bar by bar" and is_frame_of(tab, 1, 1)
  expect text_of(tab, "#wobbles, .said") == "? | What will bar 1, the dashed one, do?"
  expect notices(tab) == ""
  for at, call in ["Helps", "Helps", "Doubles up", "Helps", "Doubles up", "Makes it rigid"] {
    if at > 0 { tab.click("Next bar") }
    tab.click(call)
  }

  expect text_of(tab, ".tally") == "6 of 6 calls right."
  tab.click("Back to the evening")
  expect place(tab) == in_order_2 and is_frame_of(tab, 2, 1)
  tab.reload()
  expect place(tab) == in_order_2 and tab.stored(:local, "evening") == order_2
}

test "with nothing kept, a link's hold gives nothing away, and a reload goes to a fresh evening" {
  set_time_limit(120s)
  tab = open_at("/?practice=3&piece=5&aids=1&way=hold")
  expect place(tab) == "SURA | 0 | Press and hold" and tab.count(css(".piece.shaded")) == 1
  expect text_of(tab, ".counts > :last-child > *") == "Wobbles left | 5"
  tab.key_down("space")
  wait_for_bar(tab, 7)
  (numbers, colors) = (css(".stage .tag"), css(".piece .brace:not(.role-untold)"))
  expect tab.is_disabled("Copy link") and tab.count(numbers) == 0 and tab.count(colors) == 0
  tab.key_up("space")
  wait(1200ms)
  expect place(tab) == "SURA | Right on time" and tab.count(numbers) == 7 and tab.count(colors) == 7
  tab.reload()
  expect place(tab) == at_start and best_score(tab) == 0
}

test "a link without readable aids or a way has the piece's usual aids, and Hold" {
  set_time_limit(120s)
  (query, choices, wobbles, bars, verdict) = each(
    ("practice=1&piece=7&aids=9", "FÖRLÅT | No aids | Hold", "?", 9, "1 bar late"),
    ("practice=99999&piece=6&way=hold", "SKÅL | Count only | Hold", "7", 12, "Right on time"),
  )
  tab = open_saved(order_2, address: "/?{query}")
  expect chosen(tab) == choices
  expect text_of(tab, ".counts > :last-child > *") == "Wobbles at the start | {wobbles}"
  hold_for(tab, bars)
  expect text_of(tab, ".verdict h3") == verdict
  tab.reload()
  expect place(tab) == in_order_2 and tab.stored(:local, "evening") == order_2
}

test "the keys work as soon as a link has opened" {
  tab = open_saved(order_2)
  tab.visit("/?practice=1&piece=2&way=bars")
  tab.press("h")
  expect text_of(tab, ".answer strong") == "Right."
  tab.visit("/?practice=1&piece=2")
  tab.key_down("space")
  expect text_of(tab, "#hold") == "Let go when it's rigid"
}

test "a damaged link opens the evening, and says so once" {
  set_time_limit(120s)
  query = each(
    "practice=1&piece=8",
    "practice=1&piece=0",
    "practice=1",
    "practice=100000&piece=1",
    "practice=abc&piece=1",
    "practice",
    "practice=%E0%A4%A&piece=1",
  )
  tab = open_saved(order_2, address: "/?{query}")
  expect place(tab) == in_order_2
  expect notices(tab) == "That link was damaged, so here's the evening instead."
  tab.reload()
  expect place(tab) == in_order_2 and notices(tab) == ""
}

test "the notice of a damaged link goes by itself after ten seconds" {
  tab = open_tab("/?practice=1&piece=8")
  tab.set_frame_rate(10)
  wait(9s)
  expect notices(tab) == "That link was damaged, so here's the evening instead."
  wait(2s)
  expect notices(tab) == ""
}

test "an address with a piece, aids and a way but no practice is no link" {
  tab = open_saved(order_2, address: "/?piece=3&aids=1&way=bars")
  expect place(tab) == in_order_2 and notices(tab) == ""
}

// Copies the link, and returns it without its site.
fn copy_link(tab: BrowserTab) -> Text {
  tab.click("Copy link")
  (_, query) = (tab.copied() else "").cut('?')
  "/?{query else ""}"
}

test "a link from Another brings a friend the same joints and the same braces" {
  set_time_limit(120s)
  tab = open_game(1)
  for step in ["Practice", "ENVIS", "Another", "Count only"] { tab.click(step) }
  link = copy_link(tab)
  friend = open_at(link, evening: order_2, browser: "friend")
  expect chosen(friend) == "ENVIS | Count only | Hold"

  // With these aids a frame keeps still in the hand, so the two drawings can be compared.
  tab.key_down("space")
  friend.key_down("space")
  for bar in 1..=8 {
    wait_for_bar(tab, bar)
    wait_for_bar(friend, bar)
    wait(1s)
    expect drawn_bars(friend) == drawn_bars(tab) and friend.count(css(".piece .brace")) == bar
  }

  tab.key_up("space")
  friend.key_up("space")
  expect copy_link(friend) == link
  tab.click("Another")
  expect copy_link(tab).cut('&').0 != link.cut('&').0
}

test "an order in the address is the evening behind the link, and the kept one stays" {
  tab = open_saved(
    order_2,
    address: each("/?order=5&practice=1&piece=3", "/?practice=2&piece=3&order=5"),
  )
  expect text_of(tab, "h2") == "ENVIS" and tab.address() == "/?order=5"
  tab.click("Back to the evening")
  expect place(tab) == at_start and is_frame_of(tab, 5, 0)
  tab.reload()
  expect is_frame_of(tab, 5, 0) and tab.stored(:local, "evening") == order_2
}

test "a link to a frame that the evening has yet to let go waits until it has" {
  set_time_limit(120s)
  tab = open_saved(order_2)
  for (piece, name) in [(7, "FÖRLÅT"), (2, "TYSTNAD")] {
    tab.visit("/?practice=2&piece={piece}&aids=1")
    expect place(tab) == in_order_2 and tab.stored(:local, "evening") == order_2
    expect notices(tab)
      == "That link's frame is still to come in this evening. Open it again once you've let go of {name}."
  }

  hold_for(tab, 4)
  tab.visit("/?practice=2&piece=2&aids=1")
  expect chosen(tab) == "TYSTNAD | Every aid | Hold" and is_frame_of(tab, 2, 1)
  expect notices(tab) == ""
}

// In a test, the first order that's drawn at random is always 93104.
test "a link works even if its order is the one that's drawn for a fresh evening" {
  tab = open_tab("/?practice=93104&piece=3")
  expect chosen(tab) == "ENVIS | Count only | Hold" and is_frame_of(tab, 93_104, 2)
  expect kept_order(tab) == 93_105
}

// The tab was closed in the second between the last release and its verdict.
test "a finished evening behind a link counts toward the best score only on going back to it" {
  set_time_limit(120s)
  uncounted = `{"order":1,"releases":[6,7,6,5,8,8,7],"place":"verdict"}`
  tab = open_saved(uncounted, address: "/?practice=1&piece=4")
  hold_for(tab, 5)
  tab.click("Copy link")
  expect place(tab) == "NÄHÄ | Right on time" and best_score(tab) == 0
  if each(true, false) { tab.click("Back to the evening") } else { tab.reload() }
  expect text_of(tab, "#score") == "460" and best_score(tab) == 460
}

test "a last verdict that comes during Practice counts toward the best score at once" {
  set_time_limit(120s)
  tab = open_saved(last_bar_in, address: "/?practice=2&piece=1")
  tab.click("Back to the evening")
  tab.key_down("space")
  wait(1s)
  tab.key_up("space")
  tab.click("Practice")
  expect best_score(tab) == 0
  wait(2s)
  expect tab.is_visible("Workshop") and best_score(tab) == 700
}
