import test_tabs { BrowserTab, css, wait }
import ./helpers {
  aim_shown, big_link, heading, is_on_screen, open_game, open_on_phone, pixel_of, room_for_fruit,
  stars_in, throw, throw_as_hinted, throws_shown, wait_for_verdict,
}

with test_tabs

// Swipes up or down at `x` until the target is on the screen, and says whether it got there.
fn swipe_to(tab: BrowserTab, target: Str, x: F64, width: Int, height: Int) -> Bool {
  for _ in 0..20 {
    if is_on_screen(tab, target, width, height) { return true }
    page = tab.bounding_box(css("html"))
    from = F64(height / 2) - page.y
    distance = if tab.bounding_box(target).y < 0.0 { 150.0 } else { -150.0 }
    tab.finger_down(css("html"), x, from)
    tab.finger_move(css("html"), x, from + distance)
    tab.finger_up()
    wait(100ms)
  }

  false
}

test "on a phone held sideways, the picture fits, and swipes beside it reach the controls" {
  set_time_limit(2m)
  (width, height) = each((568, 320), (667, 375), (800, 360))
  tab = open_on_phone(width, height)
  tab.tap("Display 2: The Far End")
  wait(1s)
  expect is_on_screen(tab, css("canvas"), width, height)

  canvas = tab.bounding_box(css("canvas"))
  beside = canvas.x + canvas.width + each(5.0, 80.0)
  for target in [css(".shelf"), "Throw", "Hint"] {
    expect swipe_to(tab, target, beside, width, height)
  }

  expect throws_shown(tab) == "0 (par 1)" and aim_shown(tab) == ["18", "40"]
  tab.tap("Hint")
  expect aim_shown(tab) == ["18", "60"] and tab.attribute("Large, 2 left", "aria-pressed") == "true"
  tab.tap("Throw")
  wait_for_verdict(tab)
  wait(1s)
  expect stars_in(tab, ".result") == 3 and not tab.overflows_horizontally(css("html"))
  expect not tab.bounding_box(css(".result")).overlaps(room_for_fruit(tab, 3))
}

test "on a phone held sideways, a pull aims and throws" {
  tab = open_on_phone(568, 320)
  (start, good) = (pixel_of(tab, 3, -8.0, 7.0), pixel_of(tab, 3, -10.43, 4.3))
  tab.finger_down(css("canvas"), start.x, start.y)
  tab.finger_move(css("canvas"), good.x, good.y)
  expect aim_shown(tab) == ["32", "60"]
  tab.finger_up()
  wait_for_verdict(tab)
  expect stars_in(tab, ".result") == 3
}

test "on any sideways screen, the picture fits, with 80 pixels beside it" {
  set_time_limit(2m)
  tab = open_on_phone(568, 320, big_link)
  if each(false, true) { tab.tap("Edit a copy of Big") }
  for width in [568, 600, 667, 740, 800, 801, 844, 896, 932, 1024, 1366, 2560] {
    for height in [320, 340, 360, 390, 430, 500, width - 1] {
      tab.resize(width, height)
      wait(100ms)
      canvas = tab.bounding_box(css("canvas"))
      expect canvas.height <= F64(height) and 0.0 <= canvas.x
      expect canvas.x + canvas.width + 80.0 <= F64(width)
      expect not tab.overflows_horizontally(css("html, .fruit-choices, aside button"))
    }
  }
}

fn scroll_of(tab: BrowserTab) -> F64 { -tab.bounding_box(css("html")).y }

fn scroll_to_foot(tab: BrowserTab) {
  tab.scroll_by(css(".shelf"), 0.0, 2000.0)
  wait(1s)
}

test "Slow replay, Next display and Try again bring the whole picture into view" {
  set_time_limit(2m)
  (width, height) = each((390, 664), (568, 320))
  tab = open_on_phone(width, height)
  throw_as_hinted(tab)
  scroll_to_foot(tab)
  expect not is_on_screen(tab, css("canvas"), width, height)
  tab.tap("Slow replay")
  wait(100ms)
  expect tab.count(css(".caption")) == 1
  while tab.count(css(".caption")) == 1 {
    expect is_on_screen(tab, css("canvas"), width, height)
    wait(1s)
  }

  scroll_to_foot(tab)
  tab.press_in("Next display", "enter")
  wait(100ms)
  expect heading(tab) == "2. The Far End" and is_on_screen(tab, css("canvas"), width, height)

  for _ in 0..4 { throw(tab, 5, 5) }
  scroll_to_foot(tab)
  tab.tap("Try again")
  wait(100ms)
  expect throws_shown(tab) == "0 (par 1)" and is_on_screen(tab, css("canvas"), width, height)
}

test "Slow replay, Next display and Try again scroll nothing if the picture is already in view" {
  set_time_limit(2m)
  tab = open_game()
  (height, scroll) = each((900, 0.0), (700, 30.0))
  tab.resize(1280, height)
  throw_as_hinted(tab)
  tab.scroll_by(css("h1"), 0.0, scroll)
  wait(1s)
  for button in ["Slow replay", "Stop replay", "Next display", "Try again"] {
    if button == "Try again" {
      for _ in 0..4 { throw(tab, 5, 5) }
    }

    expect is_on_screen(tab, button, 1280, height)
    tab.click(button)
    wait(1s)
    expect scroll_of(tab) == scroll
  }
}
