// The top of app.tests says what each bar does in order 1's wardrobe.
import test_tabs { css, wait }
import /site/src/playing { drawn_bars, hold_for, open_game, place_of, text_of, wait_for_bar }

with test_tabs

test "the verdict says what each bar did, in the leaflet and in the picture" {
  set_time_limit(120s)
  tab = open_game(1)
  hold_for(tab, 9)
  for (role, numbers) in [
    ("helped", "1 | 2"), ("doubled", "3 | 4 | 5 | 6"), ("decisive", "7"), ("spare", "8 | 9"),
  ] {
    expect text_of(tab, ".chip.role-{role}") == numbers
      and text_of(tab, ".tag.role-{role}") == numbers
  }

  (from, to) = drawn_bars(tab)[15 + 6]
  expect place_of(tab, ".tag.role-decisive").distance_to(from.toward(to, 0.3)) < 0.1
}

test "no bar's role is given away during the hold" {
  tab = open_game(1)
  tab.key_down("space")
  wait_for_bar(tab, 8)
  expect tab.count(css(".brace.role-untold")) == 8 and tab.count(css(".tag, .chip")) == 0
}

test "after a collapse, the bars that never went in can be replayed too" {
  set_time_limit(120s)
  tab = open_game(1)
  hold_for(tab, 3)
  wait(6s)
  heap = drawn_bars(tab)
  expect text_of(tab, ".chip.unused") == "4 | 5 | 6 | 7"

  tab.click("Bar 3, doubled up")
  expect text_of(tab, ".story") == "Bar 3 doubled up on a firm part, leaving 1 wobble."
  expect drawn_bars(tab).size == 18 and drawn_bars(tab) != heap
  tab.click("Bar 7, decisive")
  expect text_of(tab, ".story") == "Bar 7 would have taken out the last wobble."
  expect drawn_bars(tab).size == 22 and text_of(tab, ".verdict h3") == "Too soon"

  tab.click("Bar 7, decisive")
  expect drawn_bars(tab) == heap
}

test "a replayed frame sways only if it wasn't rigid yet" {
  set_time_limit(120s)
  (label, does_sway) = each(("Bar 6, doubled up", true), ("Bar 7, decisive", false))
  tab = open_game(1)
  hold_for(tab, 8)
  tab.click(label)
  before = drawn_bars(tab)
  wait(700ms)
  expect (drawn_bars(tab) != before) == does_sway
}

test "the shading follows the firm parts" {
  tab = open_game(1)
  expect tab.count(css(".firm path")) == 0
  tab.key_down("space")

  // One cupboard and its two triangles are firm, and then both drawers, with two triangles in one.
  wait_for_bar(tab, 1)
  expect tab.count(css(".firm:not(.grounded) path")) == 3
    and tab.count(css(".firm.grounded path")) == 0
  wait_for_bar(tab, 2)
  expect tab.count(css(".firm:not(.grounded) path")) == 3
    and tab.count(css(".firm.grounded path")) == 4
}
