// The top of app.tests says what each bar does in order 1's wardrobe.
import test_tabs { css, wait }
import /site/src/playing {
  drawn_bars, hold_for, is_swaying, lit_bars, open_game, open_saved, position_of, text_of,
  wait_for_bar,
}

with test_tabs

test "the verdict says what each bar did, in the leaflet and in the picture" {
  set_time_limit(120s)
  tab = open_game(1)
  hold_for(tab, 9)
  for (role, numbers) in [
    ("helped", "1 | 2"), ("doubled", "3 | 4 | 5 | 6"), ("decisive", "7"), ("spare", "8 | 9"),
  ] {
    expect text_of(tab, ".chip.role-{role}") == numbers
      and text_of(tab, ".tag.role-{role}") == numbers
  }

  (from, to) = drawn_bars(tab)[15 + 6]
  expect position_of(tab, ".tag.role-decisive").distance_to(from.toward(to, 0.3)) < 0.1
}

test "no bar's role is given away during the hold" {
  tab = open_game(1)
  tab.key_down("space")
  wait_for_bar(tab, 8)
  expect tab.count(css(".brace.role-untold")) == 8 and tab.count(css(".tag, .chip")) == 0
}

test "after a collapse, the bars that never went in can be replayed too" {
  set_time_limit(120s)
  tab = open_game(1)
  hold_for(tab, 3)
  wait(6s)
  heap = drawn_bars(tab)
  expect text_of(tab, ".chip.unused") == "4 | 5 | 6 | 7"

  tab.click("Bar 3, doubled up")
  expect text_of(tab, ".story")
    == "Bar 3 doubled up on a firm part, leaving 1 wobble. Its ends were already held by brace 2, plus 1 of the frame's own bars."
  expect drawn_bars(tab).size == 18 and drawn_bars(tab) != heap
  tab.click("Bar 7, decisive")
  expect text_of(tab, ".story") == "Bar 7 would have taken out the last wobble."
  expect drawn_bars(tab).size == 22 and text_of(tab, ".verdict h3") == "Too soon"

  tab.click("Bar 7, decisive")
  expect drawn_bars(tab) == heap
}

test "a replayed frame sways only if it wasn't rigid yet" {
  set_time_limit(120s)
  (label, does_sway) = each(("Bar 6, doubled up", true), ("Bar 7, decisive", false))
  tab = open_game(1)
  hold_for(tab, 8)
  tab.click(label)
  expect is_swaying(tab) == does_sway
}

test "the shading follows the firm parts" {
  tab = open_game(1)
  expect tab.count(css(".firm path")) == 0
  tab.key_down("space")

  // One cupboard and its two triangles are firm, and then both drawers, with two triangles in one.
  wait_for_bar(tab, 1)
  expect tab.count(css(".firm:not(.grounded) path")) == 3
    and tab.count(css(".firm.grounded path")) == 0
  wait_for_bar(tab, 2)
  expect tab.count(css(".firm:not(.grounded) path")) == 3
    and tab.count(css(".firm.grounded path")) == 4
}

// The wardrobe has 15 bars of its own. The first is the upright between the drawers, and the 10th,
// 11th, 14th and 15th go round the top right panel.
test "picking a redundant bar lights the bars that held it, and dims the others" {
  set_time_limit(120s)
  tab = open_game(1)
  hold_for(tab, 9)
  expect tab.count(css(".lit, .dim")) == 0
  for (label, shown, lit, holders) in [
    ("Bar 3, doubled up", 18, "1, 17", "brace 2, plus 1"),
    ("Bar 5, doubled up", 20, "10, 11, 14, 15, 16", "brace 1, plus 4"),
    ("Bar 9, too many", 24, "1, 2, 3, 4, 5, 6, 17, 22", "braces 2 and 7, plus 6"),
  ] {
    tab.click(label)
    expect lit_bars(tab).map(place => "{place}").join(", ") == lit
    expect tab.count(css(".bar.dim")) == shown - lit_bars(tab).size - 1
    expect tab.count(css(".bar.picked:nth-child({shown})")) == 1
    expect text_of(tab, ".story").ends_with("already held by {holders} of the frame's own bars.")
  }

  for label in ["Bar 1, helped", "Bar 7, decisive"] {
    tab.click(label)
    expect tab.count(css(".lit, .dim")) == 0 and not text_of(tab, ".story").contains("held")
  }
}

test "a bar that never went in is explained too, and never by a brace that doubled up" {
  tab = open_saved(`{"order":3,"releases":[1,1,1,1,3],"place":"verdict"}`)
  tab.click("Bar 5, doubled up")
  expect text_of(tab, ".story")
    == "Bar 5 would have doubled up on a firm part, leaving 2 wobbles. Its ends would have been held by braces 1, 3 and 4, plus 10 of the frame's own bars."
  expect tab.count(css(".outline.lit")) == 10 and tab.count(css(".brace.lit")) == 3
  expect text_of(tab, ".tag.lit") == "1 | 3 | 4" and text_of(tab, ".tag.dim") == "2"
  expect tab.count(css(".brace.dim.role-doubled")) == 1
}
