// Coming back to an evening. In order 1, the decisive bars are 7, 6, 6, 5, 8, 8 and 8.
import test_tabs { css, open_tab, wait }
import /site/src/playing {
  at_second_verdict, at_start, best_score, drawn_bars, hold_for, is_pressed, kept_order,
  last_bar_in, open_at, open_game, place, play_evening, play_two_pieces, text_of, wait_for_bar,
}
import /site/src/scene/heaps { expect_whole_portrait }

with test_tabs

const earlier_keepsakes = `{"best_score":395,"is_muted":true,"is_slow":true}`

test "a verdict comes back with its replay, and isn't scored again" {
  set_time_limit(120s)
  tab = play_two_pieces()
  tab.reload()
  tab.reload()
  wait(2s)
  expect place(tab) == at_second_verdict and text_of(tab, ".done span") == "100 | 60"
  tab.click("Bar 6, decisive")
  expect text_of(tab, ".story") == "Bar 6 took out the last wobble."
  expect tab.count(css(".piece .brace")) == 6
  tab.click("Next piece")
  expect place(tab) == "160 | ENVIS | 0 | Press and hold"
  tab.reload()
  expect place(tab) == "160 | ENVIS | 0 | Press and hold"
}

test "a hold comes back paused, with just the bars that had landed" {
  tab = open_game(1)
  tab.key_down("space")
  wait_for_bar(tab, 3)
  wait(2500ms)
  tab.reload()
  tab.key_up("space")
  wait(4s)
  expect place(tab) == "0 | VINGLA | 3 | Hold to carry on" and text_of(tab, "#wobbles") == "1"
  tab.click("Hold to carry on")
  wait(2s)
  expect place(tab) == "0 | VINGLA | 3 | Hold to carry on"
  hold_for(tab, 7)
  expect place(tab) == "100 | VINGLA | Right on time | +100"
}

test "a hold with no bar in comes back waiting, unless it was let go" {
  tab = open_game(1)
  tab.key_down("space")
  wait(2s)
  tab.reload()
  tab.key_up("space")
  expect place(tab) == at_start
  hold_for(tab, 0)
  tab.reload()
  expect place(tab) == "0 | VINGLA | Too soon | +0"
}

test "a reload before the verdict doesn't undo the release" {
  tab = open_game(1)
  tab.key_down("space")
  wait_for_bar(tab, 6)
  tab.key_up("space")
  wait(500ms)
  tab.reload()
  expect place(tab) == "0 | VINGLA | Too soon | +0"
  heap = drawn_bars(tab)
  tab.key_down("space")
  wait(4s)
  expect place(tab) == "0 | VINGLA | Too soon | +0" and drawn_bars(tab) == heap
}

test "the receipt comes back, until more furniture is ordered" {
  set_time_limit(240s)
  tab = open_game(1)
  play_evening(tab, [6, 7, 6, 5, 8, 8, 7])
  tab.visit("/")
  expect text_of(tab, ".receipt hgroup > *, #total")
    == "On speaking terms | Order no. 1 | 460 of 700"
  for piece in [0, 6] { expect_whole_portrait(tab, piece) }
  tab.click("Order more furniture")
  tab.reload()
  expect place(tab) == at_start and best_score(tab) == 460
}

test "an evening counts toward the best score once its last piece is let go, reload or no" {
  tab = open_at("/", evening: last_bar_in, keepsakes: earlier_keepsakes)
  tab.key_down("space")
  wait(2s)
  expect text_of(tab, "#score") == "600" and best_score(tab) == 395
  tab.key_up("space")
  tab.reload()
  tab.click("Call it a night")
  expect text_of(tab, "#best") == "Your best evening so far: 700"
}

test "a link to another order replaces the kept evening only when the player takes hold" {
  set_time_limit(120s)
  tab = play_two_pieces()
  tab.visit("/?order=2")
  tab.hide()
  tab.show()
  wait(2s)
  expect place(tab) == at_start
  tab.visit("/")
  expect place(tab) == at_second_verdict

  tab.visit("/?order=2")
  tab.key_down("space")
  expect place(open_tab("/")) == at_start
  wait_for_bar(tab, 6)
  tab.key_up("space")
  tab.visit("/")
  expect place(tab) == "100 | VINGLA | Right on time | +100"
  expect kept_order(tab) == 2
}

test "a first visit's order comes back, though nothing has been played" {
  tab = open_tab("/")
  order = kept_order(tab)
  tab.reload()
  expect kept_order(tab) == order and place(tab) == at_start
}

test "a kept evening that's damaged or couldn't have been played gives way to a fresh one" {
  set_time_limit(120s)
  kept = each(
    "",
    `{"order":1,"releases":[7`,
    `{"order":1,"releases":[7]}`,
    `{"order":0,"releases":[7],"place":"verdict"}`,
    `{"order":1,"releases":[-1],"place":"verdict"}`,
    `{"order":1,"releases":[99],"place":"verdict"}`,
    `{"order":1,"releases":[],"place":{"in_hand":99}}`,
    `{"order":1,"releases":[7,6,6,5,8,8],"place":"receipt"}`,
    `{"order":1,"releases":[7,6,6,5,8,8,8,8],"place":"receipt"}`,
  )
  tab = open_at(each("/", "/?order=1"), evening: kept, keepsakes: earlier_keepsakes)
  expect place(tab) == at_start and best_score(tab) == 395
  expect is_pressed(tab, "Mute")
  expect is_pressed(tab, "Slower")
}

test "the game plays on when nothing more can be stored, and no older moment comes back" {
  set_time_limit(120s)
  tab = open_game(1)
  tab.key_down("space")
  wait_for_bar(tab, 6)
  tab.set_storage_full(true)
  tab.key_up("space")
  wait(2s)
  tab.click("Next piece")
  hold_for(tab, 6)
  expect place(tab) == "100 | TYSTNAD | Right on time | +100"
  tab.visit("/")
  expect place(tab) == at_start
}
