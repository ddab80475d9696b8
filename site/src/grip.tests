import test_tabs { BrowserTab, css, wait }
import ./helpers {
  aim_shown, open_game, open_on_phone, pixel_of, point_at, remark, throws_shown, wait_for_verdict,
}

with test_tabs

// On the first level, a height of 32 and a strength of 60 hold the tomato here.
const good_x = -10.43
const good_y = 4.3

fn pull_back(tab: BrowserTab) {
  point_at(tab, 3, -8.0, 7.0)
  tab.pointer_down()
  point_at(tab, 3, good_x, good_y)
  expect aim_shown(tab) == ["32", "60"]
}

test "pulling back and letting go throws" {
  tab = open_game()
  pull_back(tab)
  tab.pointer_up()
  wait_for_verdict(tab)
  expect remark(tab).starts_with("Out with Ezra! Gino is in.")
}

test "a tap only aims, and grabbing the tomato by its edge doesn't move it" {
  tab = open_game()
  for x in [good_x, good_x + 0.8] {
    point_at(tab, 3, x, good_y)
    tab.pointer_down()
    tab.pointer_up()
    expect aim_shown(tab) == ["32", "60"] and throws_shown(tab) == "0 (par 1)"
  }
}

test "a pull that's called off throws nothing, and puts the aim back" {
  tab = open_game()
  pull_back(tab)
  if each(true, false) { tab.press("escape") } else { point_at(tab, 3, -3.0, 5.0) }
  tab.pointer_up()
  expect aim_shown(tab) == ["18", "40"] and throws_shown(tab) == "0 (par 1)"
}

test "a throw from the keyboard in the middle of a pull isn't made twice" {
  tab = open_game()
  pull_back(tab)
  point_at(tab, 3, good_x, 9.0)
  tab.press("t")
  wait_for_verdict(tab)
  tab.pointer_up()
  expect throws_shown(tab) == "1 (par 1)"
}

test "a second finger doesn't disturb a pull, and an interrupted touch throws nothing" {
  tab = open_on_phone(1280, 800)
  (start, good) = (pixel_of(tab, 3, -8.0, 7.0), pixel_of(tab, 3, good_x, good_y))
  tab.finger_down(css("canvas"), start.x, start.y)
  tab.finger_move(css("canvas"), good.x, good.y)
  tab.finger_down(css("canvas"), start.x, start.y, finger: 2)
  tab.finger_move(css("canvas"), start.x - 30.0, start.y, finger: 2)
  tab.finger_up(finger: 2)
  expect aim_shown(tab) == ["32", "60"]
  tab.cancel_touch()
  expect aim_shown(tab) == ["18", "40"] and throws_shown(tab) == "0 (par 1)"
}

test "leaving the window in the middle of a pull calls it off" {
  tab = open_game()
  pull_back(tab)
  tab.hide()
  tab.show()
  tab.pointer_up()
  expect aim_shown(tab) == ["18", "40"] and throws_shown(tab) == "0 (par 1)"
}
