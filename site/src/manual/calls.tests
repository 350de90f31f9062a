// In order 1's clock, bars 3 and 5 double up, and bar 6 is decisive. It starts with 4 wobbles.
import test_tabs { BrowserTab, css, wait }
import /site/src/playing {
  drawn_bars, is_frame_of, is_swaying, open_at, open_saved, position_of, text_of,
}

with test_tabs

fn call_the_clock(aids: Str) -> BrowserTab {
  tab = open_saved(`{"order":1,"releases":[7,6],"place":"verdict"}`)
  tab.click("Try it again")
  tab.click("Bar by bar")
  tab.click(aids)
  tab
}

test "each call is answered once, and the round ends with a tally and the replay" {
  set_time_limit(120s)
  tab = call_the_clock("No aids")
  expect is_frame_of(tab, 1, 1)
  wait(1m)
  held = "Its ends were already held by braces"
  for at, (call, answer, lit, own) in [
    ("Helps", "Right. Bar 1 helps, but the frame can still move.", "", 0),
    ("Helps", "Right. Bar 2 helps, but the frame can still move.", "", 0),
    (
      "Helps",
      "Wrong. Bar 3 doubles up. {held} 1 and 2, plus 7 of the frame's own bars.",
      "1 | 2",
      7,
    ),
    ("Helps", "Right. Bar 4 helps, but the frame can still move.", "", 0),
    (
      "Doubles up",
      "Right. Bar 5 doubles up. {held} 2 and 4, plus 6 of the frame's own bars.",
      "2 | 4",
      6,
    ),
    ("Helps", "Wrong. Bar 6 makes it rigid.", "", 0),
  ] {
    if at > 0 { tab.click("Next bar") }
    expect text_of(tab, ".question") == "What will bar {at + 1}, the dashed one, do?"
    expect tab.count(css(".piece .brace")) == at and tab.count(css(".asked-bar")) == 1
    expect text_of(tab, "#wobbles") == "?" and tab.count(css(".firm, .lit, .dim, .chip")) == 0
    rings = (position_of(tab, ".target:nth-of-type(1)"), position_of(tab, ".target:nth-of-type(2)"))

    tab.click(call)
    for again in [call, "Makes it rigid"] { tab.fire_event(again, "click") }
    wait(3s)
    expect text_of(tab, ".answer") == answer and drawn_bars(tab).last() == rings
    expect tab.count(css(".piece .brace")) == at + 1 and tab.count(css(".asked-bar")) == 0
    expect text_of(tab, ".tag.lit") == lit and tab.count(css(".bars .outline.lit")) == own
    expect not text_of(tab, ".said").contains("wobble")
  }

  expect text_of(tab, ".tally") == "4 of 6 calls right. Bars 3 and 6 were wrong."
  expect text_of(tab, ".chip") == "1 | 2 | 3 | 4 | 5 | 6" and not tab.is_visible("Next bar")
  tab.click("Bar 3, doubled up")
  expect text_of(tab, ".tag.lit") == "1 | 2" and tab.count(css(".piece .brace")) == 3

  tab.click("Same again")
  expect text_of(tab, ".said") == "What will bar 1, the dashed one, do?" and is_frame_of(tab, 1, 1)
  tab.click("Back to the evening")
  expect text_of(tab, "#score, h2, .verdict h3") == "200 | TYSTNAD | Right on time"
}

test "a finished round's replay shades and sways with no aids, until the bar is picked again" {
  tab = open_at("/?practice=1&piece=2&aids=4&way=bars")
  for number in 1..=6 {
    if number > 1 { tab.click("Next bar") }
    tab.click("Helps")
  }

  tab.click("Bar 5, doubled up")
  expect tab.count(css(".piece .brace")) == 5 and is_swaying(tab)
  for part in [".shaded", ".firm path", ".lit", ".dim"] { expect tab.count(css(part)) > 0 }
  expect text_of(tab, ".story").starts_with("Bar 5 doubled up on a firm part, leaving 1 wobble.")

  tab.click("Bar 5, doubled up")
  expect tab.count(css(".piece .brace")) == 6 and not is_swaying(tab)
  expect tab.count(css(".shaded, .firm, .lit, .dim")) == 0
  expect text_of(tab, ".tally").starts_with("3 of 6 calls right.")
}

test "the aids describe the frame without the bar, until it's called" {
  (aids, is_shaded, sways, before, after) = each(
    ("Every aid", true, true, "4", "3"),
    ("No shading", false, true, "4", "4"),
    ("Count only", false, false, "4", "4"),
    ("No aids", false, false, "?", "?"),
  )
  tab = call_the_clock(aids)
  expect is_swaying(tab) == sways
  expect text_of(tab, "#wobbles") == before and tab.count(css(".firm.grounded path")) == 0
  shaded = tab.count(css(".firm path"))
  tab.click("Doubles up")
  expect text_of(tab, "#wobbles") == after and (tab.count(css(".firm path")) > shaded) == is_shaded
}

test "the keyboard can play a whole round, and Space doesn't take hold" {
  (last, tally) = each(("r", "6 of 6 calls right."), ("d", "5 of 6 calls right. Bar 6 was wrong."))
  tab = call_the_clock("Count only")
  tab.focus("Helps")
  for key in ["space", "space", "enter"] { tab.press(key) }
  wait(5s)
  expect text_of(tab, "#added") == "1" and tab.is_focused("Helps")
  for key in ["h", "d", "h", "d", last] {
    for pressed in ["n", "n", key, key] { tab.press(pressed) }
  }

  tab.press("enter")
  expect text_of(tab, ".tally") == tally
}

test "changing the way restarts the same frame, and Another keeps the way" {
  tab = call_the_clock("Count only")
  tab.click("Helps")
  tab.click("Hold")
  expect text_of(tab, "#added, #hold") == "0 | Press and hold" and is_frame_of(tab, 1, 1)
  tab.press("h")
  tab.click("Bar by bar")
  expect text_of(tab, "#added") == "0" and is_frame_of(tab, 1, 1)
  tab.click("Another")
  expect tab.count(css(".asked-bar")) == 1 and not is_frame_of(tab, 1, 1)
}
