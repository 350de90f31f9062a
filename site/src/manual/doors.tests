// Going into the workshop and back. In order 1, the decisive bars are 7, 6, 6, 5, 8, 8 and 8.
import test_tabs { BrowserTab, css, wait }
import /site/src/playing { hold_for, open_game, open_saved, text_of, wait_for_bar }

with test_tabs

// The piece, the score, and either the count of bars and the button, or the verdict.
fn place(tab: BrowserTab) -> Text {
  text_of(tab, "#score, h2, #added, .verdict h3, .points, #hold")
}

fn leave_the_window(tab: BrowserTab) {
  tab.hide()
  tab.show()
  tab.key_up("space")
}

test "the workshop has no strip, total or Start over, and its verdict has no points" {
  tab = open_game(1)
  evening_only = css(".progress, #score, .start-over, .wall")
  expect tab.count(evening_only) == 4 and not tab.is_visible("Workshop")
  tab.click("Practice")
  expect tab.count(evening_only) == 0 and tab.is_visible("Workshop")
  hold_for(tab, 1)
  expect place(tab) == "VINGLA | Too soon"
  tab.click("Back to the evening")
  expect place(tab) == "0 | VINGLA | 0 | Press and hold"
}

test "a paused evening waits through practice, and through a reload in the workshop" {
  set_time_limit(120s)
  paused = "0 | VINGLA | 3 | Hold to carry on"
  tab = open_game(1)
  tab.key_down("space")
  wait_for_bar(tab, 3)
  expect tab.is_disabled("Practice")
  tab.fire_event("Practice", "click")
  leave_the_window(tab)
  expect place(tab) == paused

  tab.click("Practice")
  hold_for(tab, 4)
  tab.click("Back to the evening")
  expect place(tab) == paused

  tab.click("Practice")
  tab.key_down("space")
  wait_for_bar(tab, 1)
  tab.reload()
  tab.key_up("space")
  expect place(tab) == paused
  hold_for(tab, 7)
  expect place(tab) == "100 | VINGLA | Right on time | +100"
}

test "the way back is shut during a hold in the workshop, but not during its pause" {
  tab = open_game(1)
  tab.click("Practice")
  tab.key_down("space")
  wait_for_bar(tab, 1)
  expect tab.is_disabled("Back to the evening")
  tab.fire_event("Back to the evening", "click")
  leave_the_window(tab)
  wait(5s)
  expect place(tab) == "VINGLA | 1 | Hold to carry on"
  tab.click("Back to the evening")
  expect place(tab) == "0 | VINGLA | 0 | Press and hold"
}

test "a verdict that's on its way when the workshop opens is there on coming back" {
  tab = open_game(1)
  tab.key_down("space")
  wait_for_bar(tab, 7)
  tab.key_up("space")
  wait(500ms)
  tab.click("Practice")
  wait(2s)
  expect place(tab) == "VINGLA | 0 | Press and hold"

  tab.focus("Back to the evening")
  tab.key_down("enter")
  tab.key_repeat("enter")
  tab.key_up("enter")
  expect place(tab) == "100 | VINGLA | Right on time | +100"
}

test "practice doesn't put a linked order in the place of the kept evening" {
  set_time_limit(120s)
  tab = open_saved(`{"order":1,"releases":[6,7,6,5,8,8,7],"place":"receipt"}`)
  tab.click("Practice")
  tab.click("Back to the evening")
  expect text_of(tab, "#total") == "460 of 700"

  tab.visit("/?order=2")
  tab.click("Practice")
  hold_for(tab, 2)
  tab.click("Back to the evening")
  tab.visit("/")
  expect text_of(tab, ".receipt hgroup p, #total") == "Order no. 1 | 460 of 700"
}
