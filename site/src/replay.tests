import test_tabs { becomes_true, css, wait }
import ./helpers { color_at, is_brown, is_ripe, open_game, score, throw }

with test_tabs

test "a replay shows the throw again, and leaves the round as it was" {
  tab = open_game()
  expect tab.is_disabled("Slow replay")
  throw(tab, 32, 60)
  wait(3s)
  tab.click("Slow replay")
  wait(300ms)
  expect is_brown(color_at(tab, 3, -0.7, 4.5)) and tab.count(css(".result")) == 0
  expect becomes_true(30s, () => tab.count(css(".result")) == 1)
  expect is_ripe(color_at(tab, 3, -0.7, 4.5))
  expect score(tab) == ["6 of 6", "3 of 3", "0 on show", "1 (par 1)"]
}

test "a replay stops as soon as the player goes on" {
  tab = open_game()
  throw(tab, 17, 100)
  tab.click("Slow replay")
  wait(300ms)
  expect tab.count(css(".caption")) == 1
  tab.click(each("Stop replay", "Throw", "Start again", "Large, 1 left", "Display 2: The Far End"))
  wait(100ms)
  expect tab.count(css(".caption")) == 0
}

test "a replay doesn't end at a pause, while a tomato is about to topple" {
  tab = open_game()

  // Ezra is left teetering on top, and then drops into the gap at the end of the middle row.
  throw(tab, 18, 36)
  expect is_brown(color_at(tab, 3, 0.3, 2.7))
  tab.click("Slow replay")
  wait(300ms)
  var has_dropped = false
  while tab.count(css(".caption")) == 1 {
    has_dropped = is_brown(color_at(tab, 3, 0.3, 2.7))
    wait(200ms)
  }

  expect has_dropped
}
