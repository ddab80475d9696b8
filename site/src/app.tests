import test_tabs
import ./helpers { color_at, is_brown, is_ripe, is_white, open_game }

with test_tabs

test "the picture shows which tomato is bruised, and which carry weight" {
  tab = open_game()
  expect is_brown(color_at(tab, 3, -0.7, 4.5))
  expect is_ripe(color_at(tab, 3, -1.7, 2.8))

  // The top tomato rests on the one below it. The middle row's two don't press on each other.
  expect is_white(color_at(tab, 3, -0.5, 3.64))
  expect not is_white(color_at(tab, 3, -0.25, 2.8))
}
