// In order 1, the decisive bars of the first three pieces are their seventh, sixth and sixth.
import test_tabs { BrowserTab, css, wait }
import /site/src/playing { drawn_bars, hold_for, open_game, text_of, wait_for_bar }

with test_tabs

fn silhouette(tab: BrowserTab) -> Text {
  tab.attribute(css("[aria-current=true] path:last-child"), "d") else panic("a piece has panels")
}

test "each piece's points go on the strip and into the score, and the aids fall away" {
  set_time_limit(120s)
  tab = open_game(1)
  hold_for(tab, 8)
  tab.click("Bar 2, helped")
  tab.click("Next piece")
  expect text_of(tab, "h2") == "TYSTNAD" and text_of(tab, "#added") == "0"
  expect tab.count(css(".brace, .firm, .tag")) == 0

  // The count no longer goes down, since that would give the answer away.
  tab.key_down("space")
  wait_for_bar(tab, 6)
  expect text_of(tab, "#wobbles") == "4"
  tab.key_up("space")
  wait(2s)
  tab.click("Next piece")

  // Nor does the third piece move in the hand, though it isn't rigid.
  tab.key_down("space")
  wait_for_bar(tab, 2)
  held = drawn_bars(tab)
  wait(900ms)
  expect drawn_bars(tab) == held

  // The strip waits for the fall, and then shows the heap.
  upright = silhouette(tab)
  tab.key_up("space")
  wait(500ms)
  expect text_of(tab, ".done span") == "60 | 100" and silhouette(tab) == upright
  wait(1s)
  expect silhouette(tab) != upright
  expect text_of(tab, ".done span") == "60 | 100 | 0" and text_of(tab, "#score") == "160"
}

test "a release that's four bars late adds 10 to the score" {
  set_time_limit(120s)
  tab = open_game(1)
  for bars in [7, 6] {
    hold_for(tab, bars)
    tab.click("Next piece")
  }

  hold_for(tab, 10)
  expect text_of(tab, "#score, h2") == "210 | ENVIS"
  expect text_of(tab, ".verdict > *")
    == "4 bars late | +10 | Bar 6 made it rigid. You were still holding it after bar 10."
}

test "pressing Next twice skips nothing, and the keyboard alone can play on" {
  set_time_limit(120s)
  tab = open_game(1)
  hold_for(tab, 7)
  tab.press("enter")
  tab.press("enter")
  expect text_of(tab, "h2") == "TYSTNAD" and text_of(tab, "#score") == "100"
  tab.key_down("enter")
  wait_for_bar(tab, 6)
  tab.key_up("enter")
  wait(2s)
  expect text_of(tab, "#score") == "200"
}

test "grabbing for a falling frame with Space doesn't skip its verdict" {
  tab = open_game(1)
  tab.key_down("space")
  wait_for_bar(tab, 1)
  tab.key_up("space")
  wait(400ms)
  tab.key_down("space")
  for _ in 0..12 {
    wait(100ms)
    tab.key_repeat("space")
  }

  tab.key_up("space")
  expect text_of(tab, "h2") == "VINGLA" and text_of(tab, ".verdict h3") == "Too soon"
}

type Press = key(Text) | mouse | finger

fn press_down(tab: BrowserTab, press: Press) {
  match press {
    :key(name) => tab.key_down(name)
    :mouse => {
      tab.point_at(css("#hold"), 30.0, 50.0)
      tab.pointer_down()
    }
    :finger => tab.finger_down(css("#hold"), 30.0, 50.0)
  }
}

fn lift_after(tab: BrowserTab, press: Press, time: Duration) {
  for _ in 0..time.ms() / 100 {
    wait(100ms)
    if press is :key(name) { tab.key_repeat(name) }
  }

  match press {
    :key(name) => tab.key_up(name)
    :mouse => tab.pointer_up()
    :finger => tab.finger_up()
  }
}

test "a verdict is left only by a press that begins once it's there" {
  set_time_limit(120s)
  press = each(Press.key("space"), Press.key("enter"), Press.mouse, Press.finger)
  (delay, length) = each((0ms, 2s), (800ms, 400ms))
  tab = open_game(1)
  tab.focus(css("#hold"))
  press_down(tab, press)
  lift_after(tab, press, 1s)

  wait(delay)
  press_down(tab, press)
  lift_after(tab, press, length)
  wait(1s)
  expect text_of(tab, "h2") == "VINGLA" and text_of(tab, ".verdict h3") == "Too soon"

  // A fresh key does move on, however long it's held, and doesn't take hold of the next piece.
  if press is not :key(_) { return }
  press_down(tab, press)
  lift_after(tab, press, length)
  wait(1200ms)
  expect text_of(tab, "h2") == "TYSTNAD" and text_of(tab, "#hold") == "Press and hold"
}
