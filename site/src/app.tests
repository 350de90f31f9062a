import test_tabs { css, open_tab }

with test_tabs

test "the wardrobe is drawn with all its joints and bars" {
  tab = open_tab("/")
  expect tab.count(css(".joint")) == 12 and tab.count(css(".foot")) == 3
  expect tab.count(css(".bar")) == 15
}
