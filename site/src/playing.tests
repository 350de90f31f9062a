// Steps that the page tests share.
import test_tabs { BrowserTab, becomes_true, css, open_tab, wait }
import ./physics/point { Point }

// Sound needs a real browser, so most tests turn it off, and run in the quicker simulated one.
pub fn open_game(order: Int, has_sound: Bool = false) -> BrowserTab {
  tab = open_tab("/?order={order}")
  tab.set_frame_rate(10)
  if not has_sound { tab.click("Mute") }
  tab
}

pub fn text_of(tab: BrowserTab, selector: Str) -> Text { tab.texts(css(selector)).join(" | ") }

pub fn wait_for_bar(tab: BrowserTab, number: Int) {
  expect becomes_true(60s, () => text_of(tab, "#added") == "{number}")
}

// Holds Space until this many bars are in, lets go, and waits for the verdict.
pub fn hold_for(tab: BrowserTab, bars: Int) {
  tab.key_down("space")
  wait_for_bar(tab, bars)
  wait(1s)
  tab.key_up("space")
  wait(1200ms)
}

// The two ends of each bar, read back from the drawing, whose paths are "M x y L x y".
pub fn drawn_bars(tab: BrowserTab) -> List<(Point, Point)> {
  List.filled_by(tab.count(css(".piece .bar")), at => {
    path =
      tab.attribute(css(".bars > :nth-child({at + 1}) .wood"), "d") else panic("a bar has a path")
    numbers = path.words().list().filter_map(word => word.to_float())
    (Point { x: numbers[0], y: -numbers[1] }, Point { x: numbers[2], y: -numbers[3] })
  })
}

// Where an element's transform, which is "translate(x y)", puts it.
pub fn place_of(tab: BrowserTab, selector: Str) -> Point {
  transform = tab.attribute(css(selector), "transform") else panic("it has no transform")
  numbers = transform
    .replace("translate(", "")
    .replace(")", "")
    .words()
    .list()
    .filter_map(word => word.to_float())
  Point { x: numbers[0], y: -numbers[1] }
}
