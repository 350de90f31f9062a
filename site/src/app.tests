// In order 1's wardrobe, bar 1 braces a top cupboard and bar 2 the drawers.
// Bars 3 to 6 double up on those, bar 7 fixes the doors, and bars 8 to 10 are spare.
import test_tabs { becomes_true, css, open_tab, wait }
import ./game/round { deal }
import ./physics/film { rest_pose }
import ./physics/point { Point }
import ./playing {
  drawn_bars, hold_for, leave_the_window, open_at, open_game, text_of, wait_for_bar,
}
import ./rules/frame { Frame }
import ./rules/rigidity { Joint }
import ./rules/samples { built }

with test_tabs

test "the wardrobe wobbles, and nothing is added, until someone takes hold" {
  tab = open_game(1)
  expect tab.count(css(".joint")) == 12 and tab.count(css(".foot")) == 3
  before = drawn_bars(tab)
  wait(6s)
  expect drawn_bars(tab).size == 15 and drawn_bars(tab) != before
  expect text_of(tab, "#added") == "0" and text_of(tab, "#wobbles") == "3"
}

test "each bar is drawn as it's counted, and only a useful one takes out a wobble" {
  tab = open_game(1)
  tab.key_down("space")
  for at, left in [2, 1, 1, 1, 1, 1, 0, 0] {
    wait_for_bar(tab, at + 1)
    expect tab.count(css(".piece .brace")) == at + 1 and text_of(tab, "#wobbles") == "{left}"
  }
}

test "letting go on the decisive bar earns full marks, and the frame keeps still" {
  tab = open_game(1)
  hold_for(tab, 7)
  expect text_of(tab, ".verdict > *")
    == "Right on time | +100 | Bar 7 made it rigid, and you let go before the next."
  standing = drawn_bars(tab)
  wait(6s)
  expect drawn_bars(tab) == standing and standing.size == 22
}

test "lateness is the number of bars after the decisive one" {
  set_time_limit(120s)
  (bars, verdict) = each((8, "1 bar late | +60"), (10, "3 bars late | +20"))
  tab = open_game(1)
  hold_for(tab, bars)
  expect text_of(tab, ".verdict > *")
    == "{verdict} | Bar 7 made it rigid. You were still holding it after bar {bars}."
}

test "letting go early folds the storey that has no brace, and no bar changes length" {
  set_time_limit(120s)

  // Bar 2 has only just helped, and bar 6 is the last before the decisive one.
  bars = each(2, 6)
  tab = open_game(1)
  tab.key_down("space")
  wait_for_bar(tab, bars)
  upright = drawn_bars(tab)
  tab.key_up("space")
  for _ in 0..8 {
    wait(300ms)
    for at, (from, to) in drawn_bars(tab) {
      expect from.distance_to(to).is_near(upright[at].0.distance_to(upright[at].1), 0.15)
    }
  }

  wait(4s)

  // Bar 2 is in the bottom storey, and bar 1 is in the top one.
  fallen = drawn_bars(tab)
  expect fallen[16].1.distance_to(upright[16].1) < 1.0
  expect fallen[15].1.y < upright[15].1.y - 40.0
  expect text_of(tab, ".verdict > *")
    == "Too soon | +0 | You let go after {bars} bars, with 1 wobble left. Bar 7 would have made it rigid."
}

test "the pointer can slide off the button without letting go" {
  set_time_limit(120s)
  tab = open_game(1)
  tab.point_at(css("#hold"), 20.0, 20.0)
  tab.pointer_down()
  tab.point_at(css("h1"), 5.0, 5.0)
  wait_for_bar(tab, 7)
  tab.pointer_up()
  wait(1200ms)
  expect text_of(tab, ".verdict h3") == "Right on time"
}

test "a click is met with advice, and not with a collapse" {
  tab = open_game(1)
  tab.click("Press and hold")
  wait(3s)
  expect text_of(tab, ".hint") == "Keep it pressed down. This takes a while."
  hold_for(tab, 7)
  expect text_of(tab, ".verdict h3") == "Right on time"
}

test "leaving the tab pauses the hold, and it can be taken up again" {
  tab = open_game(1)
  tab.key_down("space")
  wait_for_bar(tab, 2)
  tab.hide()
  wait(10s)
  tab.show()
  tab.key_up("space")
  wait(10s)
  expect text_of(tab, ".hint") == "Paused. Nothing has fallen." and text_of(tab, "#added") == "2"
  hold_for(tab, 7)
  expect text_of(tab, ".verdict h3") == "Right on time"
}

test "a click on coming back from a pause isn't taken for letting go" {
  tab = open_game(1)
  tab.key_down("space")
  wait_for_bar(tab, 2)
  leave_the_window(tab)
  tab.click("Hold to carry on")
  wait(3s)
  expect text_of(tab, ".verdict h3") == "" and text_of(tab, "#added") == "2"
  expect text_of(tab, ".hint.urgent") == "Still paused. Keep it pressed down."
  hold_for(tab, 7)
  expect text_of(tab, ".verdict h3") == "Right on time"
}

test "someone who's interrupted just before a spare bar lands can still let go on time" {
  tab = open_game(1)
  tab.key_down("space")
  wait_for_bar(tab, 7)
  wait(2500ms)
  leave_the_window(tab)

  tab.key_down("space")
  wait(1s)
  tab.key_up("space")
  wait(1200ms)
  expect text_of(tab, ".verdict h3") == "Right on time"
}

test "after a pause the next bar takes a whole beat, in the evening or the workshop" {
  set_time_limit(120s)
  tab = open_at(each("/?order=1", "/?practice=1&piece=1"))
  (is_slow, nearly, just_after) = each((false, 2500ms, 3100ms), (true, 5300ms, 5900ms))
  if is_slow { tab.click("Slower") }
  tab.key_down("space")
  wait_for_bar(tab, 2)
  wait(2500ms)
  leave_the_window(tab)

  tab.key_down("space")
  wait(nearly)
  expect text_of(tab, "#added") == "2"
  wait(just_after - nearly)
  expect text_of(tab, "#added") == "3"
}

test "a touch that the browser takes away pauses the hold, and isn't judged" {
  set_time_limit(120s)
  tab = open_game(1)
  tab.finger_down(css("#hold"), 30.0, 30.0)
  wait_for_bar(tab, 1)
  tab.cancel_touch()
  wait(6s)
  expect text_of(tab, ".hint") == "Paused. Nothing has fallen." and text_of(tab, "#added") == "1"

  tab.finger_down(css("#hold"), 30.0, 30.0)
  wait_for_bar(tab, 2)
  tab.finger_up()
  wait(1200ms)
  expect text_of(tab, ".verdict p").starts_with("You let go after 2 bars")
}

test "a stray touch neither lets go nor pauses, whether it lifts or is taken away" {
  set_time_limit(120s)
  tab = open_game(1)
  tab.finger_down(css("#hold"), 30.0, 30.0)
  wait_for_bar(tab, 1)
  tab.finger_down(css("#hold"), 90.0, 30.0, finger: 2)
  tab.finger_up(finger: 2)
  wait_for_bar(tab, 2)
  tab.cancel_touch()

  tab.key_down("space")
  tab.finger_down(css("#hold"), 30.0, 30.0)
  tab.cancel_touch()
  wait_for_bar(tab, 3)
}

test "moving the mouse or the focus doesn't end a hold by the keyboard" {
  tab = open_game(1)
  tab.focus(css("#hold"))
  tab.key_down("enter")
  wait_for_bar(tab, 1)
  tab.hover(css("#hold"))
  tab.hover(css("h1"))
  tab.focus("Slower")
  wait_for_bar(tab, 2)
  tab.key_up("enter")
  wait(1200ms)
  expect text_of(tab, ".verdict p").starts_with("You let go after 2 bars")
}

test "a key that's still down after a pause doesn't take hold again by repeating" {
  tab = open_game(1)
  tab.key_down("space")
  for bars in 1..=2 {
    wait_for_bar(tab, bars)
    tab.hide()
    tab.show()
    tab.key_repeat("space")
    wait(4s)
    tab.key_up("space")
    wait(2s)
    expect text_of(tab, ".hint") == "Paused. Nothing has fallen."
    expect text_of(tab, "#added") == "{bars}"
    tab.key_down("space")
  }
}

test "other keys and clicks during a hold don't let go" {
  tab = open_game(1)
  tab.key_down("space")
  wait_for_bar(tab, 1)
  tab.press("a")
  tab.click(css("#hold"))
  tab.press("enter")
  wait_for_bar(tab, 3)
}

test "on a phone, the room and the button both fit the screen, and a finger can play" {
  set_time_limit(120s)
  (width, height) = each((360, 640), (844, 390))
  tab = open_at("/?order=1", phone: (width, height))
  expect not tab.overflows_horizontally(css("html"))
  for part in [".stage", "#hold"] {
    box = tab.bounding_box(css(part))
    expect box.y >= 0.0 and box.y + box.height <= F64(height)
  }

  tab.finger_down(css("#hold"), 30.0, 30.0)
  wait_for_bar(tab, 1)
  tab.finger_move(css("#hold"), 40.0, -60.0)
  wait_for_bar(tab, 2)
  tab.finger_up()
  wait(1200ms)
  expect text_of(tab, ".verdict p").starts_with("You let go after 2 bars")
}

test "the frame that's drawn is rigid just when the verdict says it became so" {
  tab = open_game(each(2, 3))
  tab.key_down("space")
  expect becomes_true(60s, () => text_of(tab, "#wobbles") == "0")
  tab.key_up("space")
  wait(1200ms)
  expect text_of(tab, ".verdict h3") == "Right on time"

  bars = drawn_bars(tab)
  expect rebuilt(bars).stands() and not rebuilt(bars[..bars.size - 1]).stands()
}

// A frame that's made from nothing but the lines in the picture.
fn rebuilt(lines: [(Point, Point)]) -> Frame {
  var places = List<Point>()
  for (from, to) in lines {
    for place in [from, to] {
      if not places.has(place) { places.push(place) }
    }
  }

  joints = places.map(place => Joint {
    x: place.x.to_int_clamped(),
    y: place.y.to_int_clamped(),
    is_foot: place.y == 0.0,
  })

  built(joints, lines.map(((from, to)) => (position(places, from), position(places, to))))
}

fn position(places: [Point], place: Point) -> Int {
  places.find(place) else panic("every end was listed")
}

test "the last order number brings its own furniture" {
  tab = open_game(99999)
  round = deal(99999, 0)
  hold_for(tab, round.decisive)
  frame = round.assembly.stages[round.decisive]
  rest = rest_pose(frame.joints)
  expect drawn_bars(tab) == frame.bars.map(bar => (rest[bar.from], rest[bar.to]))
}

test "a page that stalls doesn't bring the next bar any sooner" {
  tab = open_game(1)
  tab.key_down("space")
  wait_for_bar(tab, 1)

  // Each of these frames counts for a tenth of a second, and a bar takes 2.8 seconds.
  tab.set_frame_rate(1)
  wait(20s)
  expect text_of(tab, "#added") == "1"
  wait(12s)
  expect text_of(tab, "#added") == "2"
}

test "an order number that makes no sense is replaced by one that does" {
  tab = open_tab("/?order={each("", "wardrobe", "-4", "0", "100000", "99999999999999999999")}")
  expect text_of(tab, "h2") == "VINGLA" and drawn_bars(tab).size == 15
}

test "random presses break nothing, before a verdict or after one" {
  set_time_limit(120s)
  tab = open_game(1)
  if each(false, true) { hold_for(tab, 2) }
  tab.run_random_steps(40)
}
