// That the first lesson can be read without scrolling, in a room whose lamp shows whole.
import test_tabs { BoundingBox, BrowserTab, css }
import /site/src/playing { encloses, open_game, text_of }

with test_tabs

pub fn expect_whole_lesson(tab: BrowserTab, width: Int, height: Int) {
  tab.resize(width, height)
  screen = BoundingBox { x: 0.0, y: 0.0, width: F64(width), height: F64(height) }
  (room, controls) = (tab.bounding_box(css(".stage")), tab.bounding_box(css(".controls")))
  expect encloses(screen, room) and encloses(room, tab.bounding_box(css(".piece")))
  expect encloses(screen, tab.bounding_box(css("#hold")))
  for lamp in tab.bounding_boxes(css(".shade, .bulb")) {
    expect encloses(room, lamp)
    for button in tab.bounding_boxes(css("button")) { expect not button.overlaps(lamp) }
  }

  // The controls stick to the foot of the screen, over whatever doesn't fit above them.
  expect text_of(tab, ".tips li").ends_with("An empty panel can be held by its neighbors.")
  for tip in tab.bounding_boxes(css(".tips li")) {
    expect encloses(screen, tip) and not tip.overlaps(controls)
  }
}

test "a phone shows the frame, the button and all three captions" {
  expect_whole_lesson(open_game(7), 390, 800)
}

test "any screen that has the height for it shows the whole first lesson, held either way" {
  set_time_limit(120s)
  tab = open_game(7)
  for (width, height) in [
    (360, 780), (375, 812), (412, 780), (430, 932), (600, 800), (761, 800),
    (768, 1024), (1024, 1366), (1024, 741), (1280, 641), (1280, 800), (1600, 900),
  ] {
    expect_whole_lesson(tab, width, height)
  }
}
