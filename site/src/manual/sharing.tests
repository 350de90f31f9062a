// In order 1, the decisive bars of the first two pieces are their seventh and sixth.
import test_tabs
import /site/src/playing {
  hold_for, leave_the_window, open_game, open_saved, stored, text_of, wait_for_bar,
}

with test_tabs

test "Copy link copies the frame, the aids and the way, and leaves the round as it is" {
  set_time_limit(120s)
  tab = open_game(1)
  hold_for(tab, 7)
  tab.click("Next piece")
  hold_for(tab, 6)
  expect not tab.is_visible("Copy link")
  for step in ["Try it again", "No aids", "Bar by bar", "Helps"] { tab.click(step) }
  before = stored(tab)

  tab.click("Copy link")
  (page, query) = (tab.copied() else "").cut('?')
  expect page.starts_with("http") and page.ends_with("/")
  expect query == "practice=1&piece=2&aids=4&way=bars"
  expect tab.is_visible("Copied. The link brings this frame.")
  expect text_of(tab, "#added, .answer") == "1 | Right. Bar 1 helps, but the frame can still move."
  expect stored(tab) == before and tab.address() == "/?order=1"
}

test "Copy link can't be used during a hold, but can during a pause and after the verdict" {
  tab = open_saved(`{"order":1,"releases":[6],"place":"verdict"}`)
  tab.click("Try it again")
  tab.key_down("space")
  wait_for_bar(tab, 1)
  expect tab.is_disabled("Copy link")
  tab.fire_event("Copy link", "click")
  expect tab.copied() is none and text_of(tab, "#hold") == "Let go when it's rigid"

  leave_the_window(tab)
  tab.click("Copy link")
  link = tab.copied() else ""
  expect link.ends_with("/?practice=1&piece=1&aids=1&way=hold")
  expect text_of(tab, "#added, #hold") == "1 | Hold to carry on"

  hold_for(tab, 2)
  tab.click("Bar 1, helped")
  tab.set_clipboard("")
  tab.click("Copy link")
  expect tab.copied() == link
  expect text_of(tab, `.verdict h3, .chip[aria-pressed="true"]`) == "Too soon | 1"
}
