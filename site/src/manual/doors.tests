// Going into the workshop and back. In order 1, the decisive bars are 7, 6, 6, 5, 8, 8 and 8.
import test_tabs { BrowserTab, css, in_row, wait }
import /site/src/physics/point { Point }
import /site/src/playing {
  at_start, drawn_bars, hold_for, is_frame_of, is_pressed, leave_the_window, open_game, open_saved,
  place, receipt_of_460, stored, text_of, wait_for_bar,
}

with test_tabs

test "the workshop has no strip, total or Start over, and its verdict has no points" {
  tab = open_game(1)
  evening_only = css(".progress, #score, .start-over, .wall")
  expect tab.count(evening_only) == 4 and not tab.is_visible("Workshop")
  tab.click("Practice")
  expect tab.count(evening_only) == 0 and tab.is_visible("Workshop")
  hold_for(tab, 1)
  expect place(tab) == "VINGLA | Too soon"
  tab.click("Back to the evening")
  expect place(tab) == at_start
}

test "a paused evening waits through practice, and through a reload in the workshop" {
  set_time_limit(120s)
  paused = "0 | VINGLA | 3 | Hold to carry on"
  tab = open_game(1)
  tab.key_down("space")
  wait_for_bar(tab, 3)
  expect tab.is_disabled("Practice")
  tab.fire_event("Practice", "click")
  leave_the_window(tab)
  expect place(tab) == paused

  tab.click("Practice")
  tab.click("VINGLA")
  for _ in 0..3 {
    expect text_of(tab, "h2") == "VINGLA" and not is_frame_of(tab, 1, 0)
    tab.click("Another")
  }

  hold_for(tab, 4)
  tab.click("Back to the evening")
  expect place(tab) == paused

  tab.click("Practice")
  tab.key_down("space")
  wait_for_bar(tab, 1)
  tab.reload()
  tab.key_up("space")
  expect place(tab) == paused
  hold_for(tab, 7)
  expect place(tab) == "100 | VINGLA | Right on time | +100"
}

test "the way back is shut during a hold in the workshop, but not during its pause" {
  tab = open_game(1)
  tab.click("Practice")
  tab.key_down("space")
  wait_for_bar(tab, 1)
  expect tab.is_disabled("Back to the evening")
  tab.fire_event("Back to the evening", "click")
  leave_the_window(tab)
  wait(5s)
  expect place(tab) == "VINGLA | 1 | Hold to carry on"
  tab.click("Back to the evening")
  expect place(tab) == at_start
}

test "a verdict that's on its way when the workshop opens is there on coming back" {
  tab = open_game(1)
  tab.key_down("space")
  wait_for_bar(tab, 7)
  tab.key_up("space")
  wait(500ms)
  tab.click("Practice")
  wait(2s)
  tab.click("FÖRLÅT")
  tab.click("Every aid")
  expect place(tab) == "FÖRLÅT | 0 | Press and hold" and not is_frame_of(tab, 1, 6)
  expect text_of(tab, ".counts > :last-child > *") == "Wobbles left | 6"
  expect tab.count(css(".piece.shaded")) == 1

  tab.focus("Back to the evening")
  tab.key_down("enter")
  tab.key_repeat("enter")
  tab.key_up("enter")
  expect place(tab) == "100 | VINGLA | Right on time | +100"
}

test "practice doesn't put a linked order in the place of the kept evening" {
  set_time_limit(120s)
  tab = open_saved(receipt_of_460)
  tab.click("Practice")
  tab.click("Back to the evening")
  expect text_of(tab, "#total") == "460 of 700"

  tab.visit("/?order=2")
  tab.click("Practice")
  hold_for(tab, 2)
  tab.click("Bar by bar")
  while tab.is_visible("Next bar") {
    tab.press("n")
    tab.press("h")
  }

  expect tab.count(css(".tally")) == 1
  tab.click("Back to the evening")
  tab.visit("/")
  expect text_of(tab, ".receipt hgroup p, #total") == "Order no. 1 | 460 of 700"
}

test "a verdict's piece can be tried again and again, and the verdict stands" {
  set_time_limit(120s)
  tab = open_game(1)
  hold_for(tab, 6)
  tab.click("Try it again")
  expect is_frame_of(tab, 1, 0) and tab.count(css(".piece.shaded")) == 1
  expect text_of(tab, ".counts dt, .counts dd") == "Bars added | 0 | Wobbles left | 3"
  hold_for(tab, 8)
  expect place(tab) == "VINGLA | 1 bar late"
  tab.click("Bar 3, doubled up")
  expect text_of(tab, ".tag.lit") == "2"
  tab.click("Same again")
  hold_for(tab, 7)
  expect place(tab) == "VINGLA | Right on time"
  tab.click("Back to the evening")
  expect place(tab) == "0 | VINGLA | Too soon | +0"
}

test "each line of the receipt can be tried again, and the receipt stays as it was" {
  set_time_limit(120s)
  tab = open_saved(receipt_of_460)
  before = souvenirs(tab)
  expect text_of(tab, "#total, #best") == "460 of 700 | Your best evening so far: 460"
  tab.click(in_row("FÖRLÅT", "Try it again"))
  expect text_of(tab, "#wobbles") == "?" and is_frame_of(tab, 1, 6)
  hold_for(tab, 8)
  expect place(tab) == "FÖRLÅT | Right on time"
  tab.click("Back to the evening")
  tab.click(in_row("ENVIS", "Try it again"))
  expect is_frame_of(tab, 1, 2) and is_pressed(tab, "Count only")
  tab.click("Back to the evening")
  expect souvenirs(tab) == before
}

// The receipt, the portraits, the challenge, and what's stored.
fn souvenirs(tab: BrowserTab) -> (Text, List<(Point, Point)>, Text?, List<Text?>) {
  tab.click("Copy a challenge for a friend")
  portraits = List.filled_by(7, at => drawn_bars(tab, within: ".stage > g:nth-of-type({at + 1})"))
  (text_of(tab, ".receipt"), portraits.flat_map(bars => bars), tab.copied(), stored(tab))
}
