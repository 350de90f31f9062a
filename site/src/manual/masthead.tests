import test_tabs { css, wait }
import /site/src/playing { is_pressed, open_game, text_of }

with test_tabs

test "Slower gives twice the time for each bar, and both settings outlast a reload" {
  (is_slow, added) = each((false, "2"), (true, "1"))
  tab = open_game(1)
  if is_slow { tab.click("Slower") }
  tab.reload()
  expect is_pressed(tab, "Mute")

  // The wardrobe's beat is 2.8 seconds.
  tab.key_down("space")
  wait(7s)
  expect text_of(tab, "#added") == added
}

test "Space takes hold, and doesn't flip a setting that was just clicked" {
  tab = open_game(1)
  tab.click("Slower")
  tab.key_down("space")
  wait(2s)
  tab.key_up("space")
  wait(2s)
  expect is_pressed(tab, "Slower") and tab.count(css(".verdict")) == 1
}
