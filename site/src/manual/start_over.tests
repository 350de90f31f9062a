import test_tabs { css, wait }
import /site/src/playing {
  at_second_verdict, at_start, best_score, is_pressed, kept_order, leave_the_window, open_game,
  open_saved, place, play_two_pieces, wait_for_bar,
}

with test_tabs

test "starting over asks first, and an unfinished evening doesn't count toward the best score" {
  set_time_limit(120s)
  tab = play_two_pieces()
  kept = tab.stored(:local, "evening")
  tab.click("Start over")
  tab.click("Keep playing")
  expect place(tab) == at_second_verdict and tab.stored(:local, "evening") == kept

  tab.click("Start over")
  tab.click("Yes, start over")
  expect place(tab) == at_start and best_score(tab) == 0
  order = kept_order(tab)
  tab.reload()
  expect place(tab) == at_start and kept_order(tab) == order

  tab.store(:local, "evening", `{"order":1,"releases":[],"place":{"in_hand":99}}`)
  tab.reload()
  expect place(tab) == at_start and best_score(tab) == 0
  expect is_pressed(tab, "Mute")
}

test "Start over can't be used during a hold, but can during a pause" {
  set_time_limit(120s)
  tab = open_game(1)
  tab.focus("Start over")
  tab.key_down("space")
  wait_for_bar(tab, 1)
  expect tab.is_disabled("Start over")
  tab.fire_event("Start over", "click")
  tab.press("enter")
  wait_for_bar(tab, 2)
  expect tab.count(css("dialog")) == 0

  leave_the_window(tab)
  expect tab.count(css("dialog")) == 0
  tab.click("Start over")
  expect tab.count(css("dialog")) == 1
  tab.click("Yes, start over")
  expect place(tab) == at_start
}

test "Space answers Start over's question, and doesn't take hold behind it" {
  tab = open_game(1)
  tab.click("Start over")
  tab.focus("Keep playing")
  tab.key_down("space")
  wait(4s)
  tab.key_up("space")
  expect tab.count(css("dialog")) == 0 and place(tab) == at_start
}

// In a test, the first order that's drawn at random is always 93104.
test "starting over is afresh, even if the order that's drawn is the kept one" {
  tab = open_saved(`{"order":93104,"releases":[1],"place":"verdict"}`)
  tab.click("Start over")
  tab.click("Yes, start over")
  expect place(tab) == at_start
}
