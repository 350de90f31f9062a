import test_tabs { BrowserTab, css, wait }
import /site/src/playing { encloses, open_saved }

with test_tabs

// The type's size is in centimeters, and so is the circle's, which shows how many pixels those
// take.
fn expect_readable(tab: BrowserTab, count: Int) {
  wait(300ms)
  (tags, room) = (tab.bounding_boxes(css(".tag")), tab.bounding_box(css(".stage")))
  expect tags.size == count
  for at, tag in tags {
    expect encloses(room, tag) and not tags[..at].any(other => other.overlaps(tag))
  }

  view = (tab.attribute(css(".stage"), "viewBox") else "").words()
    .list()
    .filter_map(word => word.to_float())
  size = tab.attribute(css(".tag text", text: "1"), "font-size")?.to_float() else 0.0
  expect size * min(room.width / view[2], room.height / view[3]) >= 11.0
}

test "on a phone, the numbers are in type of 11 pixels or more, and none covers another" {
  set_time_limit(120s)
  tab = open_saved(`{"order":3,"releases":[1,1,1,1,3],"place":"verdict"}`)
  tab.resize(390, 800)
  expect_readable(tab, 3)
  tab.click("Bar 5, doubled up")
  for (width, height) in [(390, 800), (320, 568), (360, 760), (568, 320), (844, 390)] {
    tab.resize(width, height)
    expect_readable(tab, 5)
  }
}

test "the numbers are readable on a heap that the view has widened for, and in its replay" {
  set_time_limit(120s)
  tab = open_saved(`{"order":18,"releases":[1,1,1,1,7],"place":"verdict"}`)
  tab.resize(360, 780)
  expect_readable(tab, 7)
  expect tab.count(css(".string")) > 0
  tab.click(css(".chip", text: "7"))
  for _ in 0..6 { expect_readable(tab, 7) }
}
