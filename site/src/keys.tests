import test_tabs
import ./helpers { aim_shown, open_game, throws_shown, wait_for_verdict }

with test_tabs

test "the keys aim, pick and throw" {
  tab = open_game()
  for key in ["up", "up", "up", "down", "left", "left", "right", "3"] { tab.press(key) }
  expect aim_shown(tab) == ["20", "41"]
  tab.press("t")
  expect tab.is_visible("Large, 0 left")
  tab.press("r")
  expect tab.is_visible("Large, 1 left")
}

test "an arrow key on a slider moves only that slider" {
  tab = open_game()
  tab.press_in("Strength", "up")
  expect aim_shown(tab) == ["18", "41"]
}

test "holding the throw key down throws just one" {
  tab = open_game()
  tab.key_down("t")
  wait_for_verdict(tab)
  tab.key_repeat("t")
  tab.key_up("t")
  expect throws_shown(tab) == "1 (par 1)"
}
