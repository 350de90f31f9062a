// The workshop in a real browser, mostly on a phone, where it has to fit without scrolling.
import test_tabs { BoundingBox, BrowserTab, css, wait }
import /site/src/playing { encloses, is_frame_of, open_at, open_game, text_of, wait_for_bar }
import ./tips { expect_whole_lesson }

with test_tabs

// The controls stick to the foot of the screen, over whatever doesn't fit above them.
fn expect_in_view(tab: BrowserTab, above_controls: Str) {
  screen = BoundingBox { x: 0.0, y: 0.0, width: 390.0, height: 800.0 }
  (frame, controls) = (tab.bounding_box(css(".piece")), tab.bounding_box(css(".controls")))
  expect encloses(screen, frame) and not tab.overflows_horizontally(css("html"))
  for button in tab.bounding_boxes(css(".controls button, .on-wall button")) {
    expect encloses(screen, button) and not button.overlaps(frame)
  }

  expect tab.count(css(above_controls)) > 0
  for part in tab.bounding_boxes(css(".choices button, {above_controls}")) {
    expect encloses(screen, part) and not part.overlaps(controls)
  }
}

// Order 1's wine rack has 8 bars up to the decisive one.
fn try_the_wine_rack() -> BrowserTab {
  tab = open_at(
    "/",
    evening: `{"order":1,"releases":[1,1,1,1,1,1],"place":"verdict"}`,
    phone: (390, 800),
  )
  tab.tap("Try it again")
  tab.tap("Every aid")
  tab
}

test "a finger can hold a piece, with the frame, the buttons and the verdict in view" {
  set_time_limit(120s)
  tab = try_the_wine_rack()
  expect_in_view(tab, ".counts, .advice")
  tab.finger_down(css("#hold"), 30.0, 30.0)
  wait_for_bar(tab, 1)
  tab.finger_up()
  wait(1200ms)
  tab.tap("Bar 3, doubled up")
  expect_in_view(tab, ".verdict, .chip, .story")
}

test "a finger can call each bar, and the buttons never move from under it" {
  set_time_limit(120s)
  tab = try_the_wine_rack()
  tab.tap("Bar by bar")
  buttons = tab.bounding_boxes(css(".calls button"))
  for number in 1..=8 {
    if number > 1 { tab.tap("Next bar") }
    expect_in_view(tab, ".counts, .question")
    tab.tap("Makes it rigid")
    expect_in_view(tab, ".answer")
    expect tab.bounding_boxes(css(".calls button")) == buttons
  }

  expect text_of(tab, ".tally") == "1 of 8 calls right. Bars 1, 2, 3, 4, 5, 6 and 7 were wrong."
  tab.tap("Bar 3, doubled up")
  expect_in_view(tab, ".tally, .chip, .story")
}

// Copy link is among the choices, so `expect_in_view` covers it.
fn copy_and_go_back(tab: BrowserTab) {
  tab.tap(css(".choices button", text: "Copy link"))
  wait(1s)
  toast = tab.bounding_box(css(".toasts [data-kind=success]"))
  for part in tab.bounding_boxes(css(".piece, .paper button, .on-wall button")) {
    expect not toast.overlaps(part)
  }

  tab.tap("Back to the evening")
  expect_whole_lesson(tab, 390, 800)
}

test "a link to Bar by bar fits a phone from start to end, and so does the evening behind it" {
  set_time_limit(120s)
  tab = open_at("/?practice=1&piece=2&aids=4&way=bars", phone: (390, 800))
  for at, call in ["Helps", "Helps", "Doubles up", "Helps", "Doubles up", "Makes it rigid"] {
    if at > 0 { tab.tap("Next bar") }
    expect_in_view(tab, ".counts, .question")
    tab.tap(call)
    expect_in_view(tab, ".answer")
  }

  expect_in_view(tab, ".tally, .chip")
  copy_and_go_back(tab)
}

test "a link to Hold fits a phone from start to end, and so does the evening behind it" {
  set_time_limit(120s)
  tab = open_at("/?practice=3&piece=5&aids=1&way=hold", phone: (390, 800))
  expect_in_view(tab, ".counts, .advice")
  tab.finger_down(css("#hold"), 30.0, 30.0)
  wait_for_bar(tab, 7)
  expect_in_view(tab, ".counts, .advice")
  tab.finger_up()
  wait(1200ms)
  expect text_of(tab, ".verdict h3") == "Right on time"
  expect_in_view(tab, ".verdict, .chip")
  copy_and_go_back(tab)
}

test "random presses in the workshop break nothing" {
  set_time_limit(120s)
  tab = open_game(1)
  tab.click("Practice")
  tab.click("Bar by bar")
  tab.run_random_steps(30)
}

test "when a round ends, a tap where Next bar was changes nothing, and the others stay put" {
  set_time_limit(120s)
  screen = each((390, 800), (1280, 800))
  tab = open_at("/?practice=1&piece=2&aids=4&way=bars", phone: screen)
  (spot, restarts) = (tab.bounding_box("Next bar"), ["Same again", "Another"])
  places = restarts.map(label => tab.bounding_box(label))
  for number in 1..=6 {
    if number > 1 { tab.tap("Next bar") }
    tab.tap("Helps")
  }

  wait(1s)
  row = tab.bounding_box(css(".actions"))
  for across in [spot.width / 2.0, 4.0, spot.width - 4.0] {
    tab.finger_down(css(".actions"), spot.x - row.x + across, spot.y - row.y + spot.height / 2.0)
    tab.finger_up()
    expect text_of(tab, ".tally") == "3 of 6 calls right. Bars 3, 5 and 6 were wrong."
  }

  tab.tap("Copy link")
  expect (tab.copied() else "").ends_with("/?practice=1&piece=2&aids=4&way=bars")
  expect restarts.map(label => tab.bounding_box(label)) == places
  restart = each("Same again", "Another")
  tab.tap(restart)
  expect text_of(tab, "#added") == "0" and is_frame_of(tab, 1, 1) == (restart == "Same again")
}

// This wine rack has 12 bars up to the decisive one, so its replay makes a short leaflet scroll.
test "on any screen, each control keeps its place from the first call to the replay" {
  set_time_limit(120s)
  screen = each((320, 568), (375, 553), (390, 800), (740, 360), (1280, 500), (1280, 800))
  tab = open_at("/?practice=99999&piece=6&aids=1&way=bars", phone: screen)
  buttons = css(".calls button, .actions > *")
  places = tab.bounding_boxes(buttons)
  for _ in 1..=12 {
    for key in ["n", "h"] {
      tab.press(key)
      expect tab.bounding_boxes(buttons) == places
    }
  }

  tab.fire_event(css(".chip", text: "11"), "click")
  expect tab.count(css(".tally")) == 1 and tab.bounding_boxes(buttons) == places
}
