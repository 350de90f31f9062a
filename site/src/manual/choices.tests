import test_tabs { BrowserTab, css, wait }
import /site/src/playing {
  chosen, drawn_bars, is_frame_of, open_at, open_saved, text_of, wait_for_bar,
}

with test_tabs

// Order 1's wardrobe, which has 3 wobbles. Its first bar helps.
fn try_the_wardrobe() -> BrowserTab {
  tab = open_saved(`{"order":1,"releases":[6],"place":"verdict"}`)
  tab.click("Try it again")
  tab
}

test "each level of aid restarts the same frame, and shows just what it should" {
  set_time_limit(120s)
  tab = try_the_wardrobe()
  for (aids, is_shaded, wobbles_in_hand, count) in [
    ("No aids", false, false, "Wobbles at the start | ?"),
    ("Count only", false, false, "Wobbles at the start | 3"),
    ("No shading", false, true, "Wobbles at the start | 3"),
    ("Every aid", true, true, "Wobbles left | 2"),
  ] {
    tab.click(aids)
    expect text_of(tab, "#added") == "0" and is_frame_of(tab, 1, 0)
    tab.key_down("space")
    wait_for_bar(tab, 1)
    expect text_of(tab, ".counts > :last-child > *") == count
    expect (tab.count(css(".firm")) > 0) == is_shaded
    landed = drawn_bars(tab)
    wait(1s)
    expect (drawn_bars(tab) != landed) == wobbles_in_hand
    tab.key_up("space")
  }
}

test "each level of aid has its own advice, and the cat has the page only when there's none" {
  tab = open_at("/?practice=1&piece=1")
  page = css(".cat .page")
  expect text_of(tab, ".advice").starts_with("You two aren't speaking") and tab.count(page) == 0
  for (aids, advice, pages) in [
    ("No shading", "No shading this time", 0),
    ("Count only", "Your grip is too steady", 0),
    ("No aids", "The cat has eaten this page", 1),
  ] {
    tab.click(aids)
    expect text_of(tab, ".advice").starts_with(advice) and tab.count(page) == pages
  }
}

test "a change of piece brings a fresh one, with its own beat, and keeps the aids" {
  tab = try_the_wardrobe()
  tab.click("VINGLA")
  expect is_frame_of(tab, 1, 0)
  tab.click("SKÅL")
  expect chosen(tab) == "SKÅL | Every aid | Hold" and not is_frame_of(tab, 1, 5)

  // The wine rack's beat is 2.2 seconds, and the wardrobe's is 2.8.
  tab.click("Slower")
  tab.key_down("space")
  wait(9200ms)
  expect text_of(tab, "#added") == "2"
  tab.key_up("space")
  tab.click("VINGLA")
  expect text_of(tab, "h2") == "VINGLA" and not is_frame_of(tab, 1, 0)
}

test "no choice works during a hold" {
  tab = try_the_wardrobe()
  tab.key_down("space")
  wait_for_bar(tab, 1)
  for choice in ["Same again", "Another", "SURA", "No aids", "Bar by bar"] {
    expect tab.is_disabled(choice)
    tab.fire_event(choice, "click")
  }

  expect text_of(tab, "#added, #hold") == "1 | Let go when it's rigid"
  expect chosen(tab) == "VINGLA | Every aid | Hold" and is_frame_of(tab, 1, 0)
}
