// What's drawn for each of the evening's seven pieces.
import test_tabs { css, wait }
import /site/src/game/round { deal }
import /site/src/physics/point { Point }
import /site/src/playing {
  drawn_bars, drawn_panels, go_on, hold_for, open_at, open_game, text_of, wait_for_bar,
}
import /site/src/rules/frame { Frame }

with test_tabs

type Drawing = List<(Point, Point)>

test "each piece has just the aids that it should" {
  set_time_limit(120s)
  tab = open_game(1)
  for piece, (is_shaded, wobbles_in_hand, count) in [
    (true, true, "Wobbles left | 2"),
    (false, true, "Wobbles at the start | 4"),
    (false, false, "Wobbles at the start | 4"),
    (false, false, "Wobbles at the start | 4"),
    (false, false, "Wobbles at the start | 5"),
    (false, false, "Wobbles at the start | 7"),
    (false, false, "Wobbles at the start | ?"),
  ] {
    tab.key_down("space")
    wait_for_bar(tab, 1)
    expect text_of(tab, ".counts dt, .counts dd") == "Bars added | 1 | {count}"
    expect (tab.count(css(".firm")) > 0) == is_shaded
    expect tab.count(css(".tag, .chip")) == 0 and tab.count(css(".brace.role-untold")) == 1

    landed = drawn_bars(tab)
    var has_moved = false
    for _ in 0..5 {
      wait(300ms)
      if drawn_bars(tab) != landed { has_moved = true }
    }

    expect has_moved == wobbles_in_hand
    tab.key_up("space")
    wait(1200ms)
    go_on(tab, piece)
  }
}

test "every piece falls as its bars allow, and the strip and its portrait keep that very heap" {
  set_time_limit(240s)
  tab = open_game(2)
  var heaps = List<Drawing>()
  for piece in 0..7 {
    // One bar short is when a frame has the least freedom, so another stage's fall won't fit it.
    round = deal(2, piece)
    bars = round.decisive - 1
    upright = at_rest(round.assembly.stages[bars])
    tab.key_down("space")
    wait_for_bar(tab, bars)
    tab.key_up("space")
    wait(200ms)
    expect drawn_bars(tab) == upright

    for pause in [300ms, 300ms, 300ms, 300ms, 600ms, 5s] {
      wait(pause)
      expect_lawful(drawn_bars(tab), upright)
    }

    heap = drawn_bars(tab)
    expect furthest_move(heap, upright) >= 40.0
    expect drawn_panels(tab, ".progress li:nth-child({piece + 1}) svg")
      == drawn_panels(tab, ".piece")
    heaps.push(heap)
    go_on(tab, piece)
  }

  for piece, heap in heaps {
    // The portraits are the first groups in the room, and each has a group of its own.
    expect drawn_bars(tab, within: ".stage > g:nth-of-type({piece + 1})") == heap
  }

  expect text_of(tab, ".receipt hgroup p") == "Order no. 2"
}

test "a frame in the workshop hangs, falls, and ends in the heap that the evening's would" {
  set_time_limit(120s)
  upright = at_rest(deal(1, 0).assembly.stages[6])
  tab = open_at("/?practice=1&piece=1")
  tab.key_down("space")
  wait_for_bar(tab, 6)
  tab.key_up("space")
  wait(200ms)
  expect drawn_bars(tab) == upright
  wait(600ms)
  falling = drawn_bars(tab)
  expect_lawful(falling, upright)
  wait(6s)
  heap = drawn_bars(tab)
  expect text_of(tab, ".verdict h3") == "Too soon" and furthest_move(heap, upright) >= 40.0
  expect 1.0 < furthest_move(falling, upright) < furthest_move(heap, upright)

  tab.visit("/?order=1")
  hold_for(tab, 6)
  wait(6s)
  expect drawn_bars(tab) == heap
}

fn furthest_move(drawn: Drawing, upright: Drawing) -> F64 {
  var furthest = 0.0
  for at, (from, to) in drawn {
    furthest = max(furthest, max(from.distance_to(upright[at].0), to.distance_to(upright[at].1)))
  }

  furthest
}

fn at_rest(frame: Frame) -> Drawing {
  places = frame.joints.map(joint => Point { x: F64(joint.x), y: F64(joint.y) })
  frame.bars.map(bar => (places[bar.from], places[bar.to]))
}

// A bar may be off by half a millimeter, and the drawing rounds each number to a tenth of one.
fn expect_lawful(drawn: Drawing, upright: Drawing) {
  expect drawn.size == upright.size
  for at, (from, to) in drawn {
    (first, second) = upright[at]
    expect from.distance_to(to).is_near(first.distance_to(second), 0.065)
    for (end, home) in [(from, first), (to, second)] {
      expect if home.y == 0.0 { end == home } else { end.y >= 0.0 }
    }
  }
}
