// What the page tests share: evenings to come back to, ways to open the page, steps and readings.
import json
import test_tabs { BoundingBox, BrowserTab, becomes_true, css, open_blank_tab, wait }
import ./game/round { deal }
import ./physics/film { rest_pose }
import ./physics/point { Point }

// Order 2's wardrobe was let go on time, and its clock was left with 3 bars in.
pub const order_2 = `{"order":2,"releases":[6],"place":{"in_hand":3}}`
pub const in_order_2 = "100 | TYSTNAD | 3 | Hold to carry on"

// In order 1, the decisive bars are 7, 6, 6, 5, 8, 8 and 8.
pub const last_bar_in = `{"order":1,"releases":[7,6,6,5,8,8],"place":{"in_hand":8}}`
pub const receipt_of_460 = `{"order":1,"releases":[6,7,6,5,8,8,7],"place":"receipt"}`

// The place of any evening that nobody has played yet.
pub const at_start = "0 | VINGLA | 0 | Press and hold"

// Opens a tab, with `evening` and `keepsakes` in local storage. `phone` is a touch screen's size.
// Sound needs a real browser, so unless a test wants it or brings its own settings, it's turned
// off, and the test runs in the quicker simulated one.
pub fn open_at(
  address: Str,
  evening: Str? = none,
  keepsakes: Str? = none,
  phone: (Int, Int)? = none,
  browser: Str = "tab",
  has_sound: Bool = false,
) -> BrowserTab {
  tab = open_blank_tab(browser: browser)
  if phone is some((width, height)) {
    tab.add_touch_screen()
    tab.resize(width, height)
  }

  if evening is some(text) { tab.store(:local, "evening", text) }
  if keepsakes is some(text) { tab.store(:local, "keepsakes", text) }
  tab.visit(address)
  tab.set_frame_rate(10)
  if has_sound or keepsakes is not none or is_pressed(tab, "Mute") { return tab }
  if phone is none { tab.click("Mute") } else { tab.tap("Mute") }
  tab
}

pub fn open_game(order: Int) -> BrowserTab { open_at("/?order={order}") }

// Comes back to an evening, which is quicker than playing up to it.
pub fn open_saved(evening: Str, address: Str = "/") -> BrowserTab {
  open_at(address, evening: evening)
}

pub fn text_of(tab: BrowserTab, selector: Str) -> Text { tab.texts(css(selector)).join(" | ") }

// The score, the piece, and either the count of bars and the button, or the verdict and its points.
pub fn place(tab: BrowserTab) -> Text {
  text_of(tab, "#score, h2, #added, .verdict h3, .points, #hold")
}

pub fn is_pressed(tab: BrowserTab, label: Str) -> Bool {
  tab.attribute(label, "aria-pressed") == "true"
}

// The workshop's piece, aids and way.
pub fn chosen(tab: BrowserTab) -> Text { text_of(tab, `.choices [aria-pressed="true"]`) }

pub fn stored(tab: BrowserTab) -> List<Text?> {
  tab.stored_keys(:local).map(key => tab.stored(:local, key))
}

pub fn best_score(tab: BrowserTab) -> Int {
  json.parse(tab.stored(:local, "keepsakes") else "").at("best_score").int()
}

pub fn kept_order(tab: BrowserTab) -> Int {
  json.parse(tab.stored(:local, "evening") else "").at("order").int()
}

pub fn wait_for_bar(tab: BrowserTab, number: Int) {
  expect becomes_true(60s, () => text_of(tab, "#added") == "{number}")
}

// Holds Space until this many bars are in, lets go, and waits for the verdict.
pub fn hold_for(tab: BrowserTab, bars: Int) {
  tab.key_down("space")
  wait_for_bar(tab, bars)
  wait(1s)
  tab.key_up("space")
  wait(1200ms)
}

// Space comes up only once the player is back, so the hold is paused.
pub fn leave_the_window(tab: BrowserTab) {
  tab.hide()
  tab.show()
  tab.key_up("space")
}

pub fn is_swaying(tab: BrowserTab) -> Bool {
  before = drawn_bars(tab)
  wait(700ms)
  drawn_bars(tab) != before
}

// The two ends of each bar, read back from the drawing.
pub fn drawn_bars(tab: BrowserTab, within: Str = ".stage") -> List<(Point, Point)> {
  List.filled_by(tab.count(css("{within} .piece .bar")), at => {
    ends = corners_of(tab, "{within} .bars > :nth-child({at + 1}) .wood")
    (ends[0], ends[1])
  })
}

// Which of the bars are lit, counting from 1. The frame's own come first.
pub fn lit_bars(tab: BrowserTab) -> List<Int> {
  List
    .filled_by(tab.count(css(".piece .bar")), at => at + 1)
    .filter(place => tab.count(css(".bars > .lit:nth-child({place})")) == 1)
}

// The corners of each panel. They're the first children of their element.
pub fn drawn_panels(tab: BrowserTab, parent: Str) -> List<List<Point>> {
  List.filled_by(
    tab.count(css("{parent} > path")),
    at => corners_of(tab, "{parent} > :nth-child({at + 1})"),
  )
}

// The points of a path such as "M x y L x y".
fn corners_of(tab: BrowserTab, selector: Str) -> List<Point> {
  path = tab.attribute(css(selector), "d") else panic("it isn't a path")
  numbers = path.words().list().filter_map(word => word.to_float())
  numbers.chunks(2).map(pair => Point { x: pair[0], y: -pair[1] })
}

// Where an element's transform, which is "translate(x y)", puts it.
pub fn position_of(tab: BrowserTab, selector: Str) -> Point {
  transform = tab.attribute(css(selector), "transform") else panic("it has no transform")
  numbers = transform
    .replace("translate(", "")
    .replace(")", "")
    .words()
    .list()
    .filter_map(word => word.to_float())
  Point { x: numbers[0], y: -numbers[1] }
}

pub fn go_on(tab: BrowserTab, piece: Int) {
  tab.click(if piece < 6 { "Next piece" } else { "Call it a night" })
}

pub fn play_evening(tab: BrowserTab, releases: [Int]) {
  for piece, bars in releases {
    hold_for(tab, bars)
    go_on(tab, piece)
  }
}

// Order 1's wardrobe is let go on time, and its clock a bar late.
pub fn play_two_pieces() -> BrowserTab {
  tab = open_game(1)
  hold_for(tab, 7)
  tab.click("Next piece")
  hold_for(tab, 7)
  tab
}

pub const at_second_verdict = "160 | TYSTNAD | 1 bar late | +60"

pub fn encloses(outer: BoundingBox, inner: BoundingBox) -> Bool {
  outer.x <= inner.x
    and outer.y <= inner.y
    and inner.x + inner.width <= outer.x + outer.width
    and inner.y + inner.height <= outer.y + outer.height
}

// No two boxes are drilled alike, so the lengths of its own bars tell a frame, however it's
// swaying.
pub fn is_frame_of(tab: BrowserTab, order: Int, piece: Size) -> Bool {
  frame = deal(order, piece).assembly.stages[0]
  (rest, drawn) = (rest_pose(frame.joints), drawn_bars(tab))
  drawn.size >= frame.bars.size and every at, bar in frame.bars {
    drawn[at].0.distance_to(drawn[at].1).is_near(rest[bar.from].distance_to(rest[bar.to]), 0.1)
  }
}
