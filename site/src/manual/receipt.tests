// In order 1, the decisive bars are the 7th, 6th, 6th, 5th, 8th, 8th and 8th.
import test_tabs { css }
import /site/src/playing { open_at, open_game, play_evening, text_of }

with test_tabs

test "the receipt, the ending and the challenge tell of the whole evening" {
  set_time_limit(240s)
  tab = open_at("/?order=1", has_sound: true)
  play_evening(tab, [7, 7, 1, 7, 8, 2, 8])
  expect text_of(tab, ".receipt .outcome")
    == "Right on time | 1 bar late | Too soon | 2 bars late | Right on time | Too soon | Right on time"
  expect text_of(tab, ".receipt .amount") == "100 | 60 | 0 | 35 | 100 | 0 | 100"
  expect text_of(tab, "#total") == "395 of 700" and text_of(tab, "h2") == "On speaking terms"
  expect text_of(tab, ".bubble") == "Do you want some tea?"
  expect tab.count(css(".portrait")) == 7 and tab.count(css(".crooked")) == 2
  expect tab.count(css(".portrait .brace")) == 7 + 7 + 1 + 7 + 8 + 2 + 8

  tab.click("Copy a challenge for a friend")
  [title, marks, link] = (tab.copied() else "").lines() else panic("a challenge has three lines")
  expect title == "You Can Let Go Now: On speaking terms"
  expect marks == "🟩🟧💥🟧🟩💥🟩 395 of 700"
  expect link.starts_with("http") and link.ends_with("/?order=1")

  // A second evening starts afresh, and a worse one doesn't replace the best.
  tab.click("Order more furniture")
  expect text_of(tab, "h2") == "VINGLA" and text_of(tab, "#score") == "0"
  expect tab.count(css(".brace")) == 0 and not tab.address().contains("order")
  tab.reload()
  play_evening(tab, [1; 7])
  expect text_of(tab, "#total") == "0 of 700" and text_of(tab, "h2") == "Separate rooms"
  expect text_of(tab, "#best") == "Your best evening so far: 395"
}

test "the score decides the receipt's heading, and what the partner says" {
  set_time_limit(240s)
  (releases, total, heading, said) = each(
    ([1, 1, 1, 1, 1, 1, 8], 100, "Separate rooms", "I'll take the sofa."),
    ([7, 7, 1, 1, 1, 1, 1], 160, "An uneasy truce", "Good night, then."),
    ([7, 6, 6, 5, 8, 11, 1], 520, "All is forgiven", "I'm sorry too."),
    ([7, 6, 6, 5, 8, 8, 8], 700, "Structurally sound", "Don't let go."),
  )
  tab = open_game(1)
  play_evening(tab, releases)
  expect text_of(tab, ".bubble, h2, #total") == "{said} | {heading} | {total} of 700"
}
