// That all of a fall shows, measured on the page.
import test_tabs { BrowserTab, css, wait }
import /site/src/physics/point { Point }
import /site/src/playing { drawn_bars, encloses, go_on, hold_for, open_game, wait_for_bar }

with test_tabs

fn expect_joints_in_view(tab: BrowserTab) {
  room = tab.bounding_box(css(".stage"))
  for joint in tab.bounding_boxes(css(".stage .joint")) { expect encloses(room, joint) }
}

fn expect_silhouettes_in_place(tab: BrowserTab) {
  for at, place in tab.bounding_boxes(css(".progress li")) {
    for panel in tab.bounding_boxes(css(".progress li:nth-child({at + 1}) path")) {
      expect encloses(place, panel)
    }
  }
}

// A crooked portrait's box on the screen is larger than the portrait, so this goes by the drawing.
pub fn expect_whole_portrait(tab: BrowserTab, piece: Int) {
  portrait = ".stage > g:nth-of-type({piece + 1}) svg"
  (low, high) = corners_of_view(tab, portrait)
  for (from, to) in drawn_bars(tab, within: portrait) {
    for end in [from, to] {
      expect low.x + 4.0 <= end.x <= high.x - 4.0 and low.y + 4.0 <= end.y <= high.y - 4.0
    }
  }

  expect tab.attribute(css(portrait), "preserveAspectRatio") != "none"
}

// The bottom left and the top right of an svg's viewBox, in the room's own terms.
fn corners_of_view(tab: BrowserTab, selector: Str) -> (Point, Point) {
  view_box = tab.attribute(css(selector), "viewBox") else panic("it has no viewBox")
  [x, y, width, height] = view_box.words().list().filter_map(word => word.to_float())
    else panic("a viewBox has four numbers")
  (Point { x, y: -y - height }, Point { x: x + width, y: -y })
}

test "order 7's last heap shows whole in the room, on the strip and in its portrait" {
  set_time_limit(240s)
  (width, height) = each((390, 800), (1280, 800))
  tab = open_game(7)
  tab.resize(width, height)
  for piece in 0..6 {
    hold_for(tab, 2)
    go_on(tab, piece)
  }

  tab.key_down("space")
  wait_for_bar(tab, 3)
  tab.key_up("space")
  for _ in 0..65 {
    wait(100ms)
    expect_joints_in_view(tab)
  }

  expect drawn_bars(tab).map(((from, to)) => min(from.x, to.x).round()).min() == -233.0
  expect_silhouettes_in_place(tab)
  go_on(tab, 6)
  for piece in 0..7 { expect_whole_portrait(tab, piece) }
}

fn edge_of_view(tab: BrowserTab) -> F64 { corners_of_view(tab, ".stage").1.x }

// Order 2's wardrobe falls 196 cm from the middle after bar 1, and stays in the room after bar 2.
test "the view widens only for a fall that needs it, stays for the replay, and then goes back" {
  set_time_limit(120s)
  (bars, edge) = each((1, 212.0), (2, 190.0))
  tab = open_game(2)
  tab.key_down("space")
  wait_for_bar(tab, bars)
  tab.key_up("space")
  var before = 190.0
  for _ in 0..30 {
    wait(100ms)
    expect before <= edge_of_view(tab) < before + 5.0
    before = edge_of_view(tab)
  }

  expect before.round() == edge
  tab.click("Bar 1, helped")
  wait(1s)
  expect edge_of_view(tab) == before
  tab.click("Next piece")
  expect tab.attribute(css(".stage"), "viewBox") == "-190 -292 380 324"
}
