// Steps that the page tests share.
import test_tabs { BoundingBox, BrowserTab, becomes_true, css, open_blank_tab, open_tab, wait }
import ./game/round { deal }
import ./physics/film { rest_pose }
import ./physics/point { Point }

// Sound needs a real browser, so most tests turn it off, and run in the quicker simulated one.
pub fn open_game(order: Int, has_sound: Bool = false) -> BrowserTab {
  tab = open_tab("/?order={order}")
  tab.set_frame_rate(10)
  if not has_sound { tab.click("Mute") }
  tab
}

pub fn open_at(address: Str) -> BrowserTab {
  tab = open_tab(address)
  tab.set_frame_rate(10)
  tab.click("Mute")
  tab
}

// Comes back to an evening, which is quicker than playing up to it.
pub fn open_saved(evening: Str, address: Str = "/", browser: Str = "tab") -> BrowserTab {
  tab = open_blank_tab(browser: browser)
  tab.store(:local, "evening", evening)
  tab.visit(address)
  tab.set_frame_rate(10)
  tab.click("Mute")
  tab
}

pub fn text_of(tab: BrowserTab, selector: Str) -> Text { tab.texts(css(selector)).join(" | ") }

pub fn wait_for_bar(tab: BrowserTab, number: Int) {
  expect becomes_true(60s, () => text_of(tab, "#added") == "{number}")
}

// Holds Space until this many bars are in, lets go, and waits for the verdict.
pub fn hold_for(tab: BrowserTab, bars: Int) {
  tab.key_down("space")
  wait_for_bar(tab, bars)
  wait(1s)
  tab.key_up("space")
  wait(1200ms)
}

// The two ends of each bar, read back from the drawing.
pub fn drawn_bars(tab: BrowserTab, within: Str = ".stage") -> List<(Point, Point)> {
  List.filled_by(tab.count(css("{within} .piece .bar")), at => {
    ends = corners_of(tab, "{within} .bars > :nth-child({at + 1}) .wood")
    (ends[0], ends[1])
  })
}

// Which of the bars are lit, counting from 1. The frame's own come first.
pub fn lit_bars(tab: BrowserTab) -> List<Int> {
  List
    .filled_by(tab.count(css(".piece .bar")), at => at + 1)
    .filter(place => tab.count(css(".bars > .lit:nth-child({place})")) == 1)
}

// The corners of each panel. They're the first children of their element.
pub fn drawn_panels(tab: BrowserTab, parent: Str) -> List<List<Point>> {
  List.filled_by(
    tab.count(css("{parent} > path")),
    at => corners_of(tab, "{parent} > :nth-child({at + 1})"),
  )
}

// The points of a path such as "M x y L x y".
fn corners_of(tab: BrowserTab, selector: Str) -> List<Point> {
  path = tab.attribute(css(selector), "d") else panic("it isn't a path")
  numbers = path.words().list().filter_map(word => word.to_float())
  numbers.chunks(2).map(pair => Point { x: pair[0], y: -pair[1] })
}

// Where an element's transform, which is "translate(x y)", puts it.
pub fn place_of(tab: BrowserTab, selector: Str) -> Point {
  transform = tab.attribute(css(selector), "transform") else panic("it has no transform")
  numbers = transform
    .replace("translate(", "")
    .replace(")", "")
    .words()
    .list()
    .filter_map(word => word.to_float())
  Point { x: numbers[0], y: -numbers[1] }
}

pub fn go_on(tab: BrowserTab, piece: Int) {
  tab.click(if piece < 6 { "Next piece" } else { "Call it a night" })
}

pub fn encloses(outer: BoundingBox, inner: BoundingBox) -> Bool {
  outer.x <= inner.x
    and outer.y <= inner.y
    and inner.x + inner.width <= outer.x + outer.width
    and inner.y + inner.height <= outer.y + outer.height
}

// No two boxes are drilled alike, so the lengths of its own bars tell a frame, however it's
// swaying.
pub fn is_frame_of(tab: BrowserTab, order: Int, piece: Size) -> Bool {
  frame = deal(order, piece).assembly.stages[0]
  (rest, drawn) = (rest_pose(frame.joints), drawn_bars(tab))
  drawn.size >= frame.bars.size and every at, bar in frame.bars {
    drawn[at].0.distance_to(drawn[at].1).is_near(rest[bar.from].distance_to(rest[bar.to]), 0.1)
  }
}
