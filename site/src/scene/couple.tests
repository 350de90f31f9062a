import test_tabs { css, wait }
import /site/src/playing { drawn_bars, hold_for, open_game, position_of, text_of, wait_for_bar }

with test_tabs

test "the partner smiles, sighs for as long as the player was late, or says nothing at all" {
  set_time_limit(120s)
  (bars, face, said) = each(
    (6, ".them.stony", "…"),
    (7, ".them.glad", ""),
    (8, ".them.sighing", "*sigh*"),
    (10, ".them.sighing", "*siiiiigh*"),
  )
  tab = open_game(1)
  hold_for(tab, bars)
  expect tab.count(css(face)) == 1 and text_of(tab, ".bubble") == said
}

test "the partner speaks only when the bars have run out, and waiting longer is no later" {
  set_time_limit(120s)
  tab = open_game(1)
  tab.key_down("space")
  wait_for_bar(tab, 10)
  expect text_of(tab, ".bubble") == "" and tab.count(css(".next-bar")) == 0
  wait(20s)
  expect text_of(tab, ".bubble") == "You can let go now."
  tab.key_up("space")
  wait(2s)
  expect text_of(tab, ".verdict h3") == "3 bars late"
}

test "a bar that's still on its way doesn't count" {
  tab = open_game(1)
  tab.key_down("space")
  wait_for_bar(tab, 6)
  wait(2400ms)
  expect tab.count(css(".next-bar")) == 1
  tab.key_up("space")
  wait(2s)
  expect text_of(tab, ".verdict h3") == "Too soon" and tab.count(css(".next-bar")) == 0
}

test "a collapse startles the cat" {
  tab = open_game(1)
  expect tab.count(css(".cat")) == 1 and tab.count(css(".startled")) == 0
  hold_for(tab, 1)
  expect tab.count(css(".cat.startled")) == 1
}

test "a bar lands between the joints that were ringed for it" {
  tab = open_game(1)
  tab.key_down("space")
  wait_for_bar(tab, 1)
  wait(2600ms)
  rings = (position_of(tab, ".target:nth-child(1)"), position_of(tab, ".target:nth-child(2)"))
  wait_for_bar(tab, 2)

  // The frame is still wobbling a little, but no two joints are anywhere near this close.
  (from, to) = drawn_bars(tab)[16]
  expect from.distance_to(rings.0) < 8.0 and to.distance_to(rings.1) < 8.0
}
