import test_tabs { BrowserTab, css, wait }
import ./helpers {
  aim_shown, color_at, is_brown, is_ripe, is_white, open_game, reload, remark, score, set_aim,
  throw, wait_for_verdict,
}

with test_tabs

test "the picture shows which tomato is bruised, and which carry weight" {
  tab = open_game()
  expect is_brown(color_at(tab, 3, -0.7, 4.5))
  expect is_ripe(color_at(tab, 3, -1.7, 2.8))

  // The top tomato rests on the one below it. The middle row's two don't press on each other.
  expect is_white(color_at(tab, 3, -0.5, 3.64))
  expect not is_white(color_at(tab, 3, -0.25, 2.8))
}

test "a good throw swaps the bruised tomato" {
  tab = open_game()
  expect score(tab) == ["5 of 6", "2 of 3", "1 on show", "0 (par 1)"]
  throw(tab, 32, 60)
  expect score(tab) == ["6 of 6", "3 of 3", "0 on show", "1 (par 1)"]
  expect remark(tab) == "Out with Ezra! Gino is in."
  expect is_ripe(color_at(tab, 3, -0.7, 4.5))
  expect tab.is_disabled("Throw")
}

test "nothing is counted, and nothing more can be thrown, until the display settles" {
  tab = open_game()
  set_aim(tab, 5, 30)
  tab.click("Throw")
  wait(300ms)
  expect score(tab) == ["… of 6", "… of 3", "… on show", "1 (par 1)"]
  expect tab.is_disabled("Throw")
  wait_for_verdict(tab)
  expect tab.is_enabled("Throw")
}

test "the grocer holds his breath while a throw is in the air, and says if it didn't stay" {
  tab = open_game()
  tab.click("Small, 1 left")
  set_aim(tab, 53, 100)
  tab.click("Throw")
  wait(100ms)
  expect remark(tab) == "Steady… steady…"
  wait_for_verdict(tab)
  expect remark(tab) == "Fern didn't stay."
  expect score(tab) == ["5 of 6", "2 of 3", "1 on show", "1 (par 1)"]
}

test "too hard a throw makes a new problem" {
  tab = open_game()
  throw(tab, 17, 100)
  expect remark(tab)
    == "Gino is in. There was nothing wrong with Dina!"
      + " You've bruised Cosmo, with 256 N against a firmness of 180."
      + " You've bruised Gino, with 256 N against a firmness of 240."

  // Only the bottom row is left sound, and Ezra is still on top.
  expect score(tab) == ["3 of 6", "1 of 3", "3 on show", "1 (par 1)"]
}

test "when a size runs out, another is picked" {
  tab = open_game()
  tab.click("Small, 1 left")
  throw(tab, 53, 90)
  expect tab.is_disabled("Small, 0 left")
  expect tab.attribute("Large, 1 left", "aria-pressed") == "true"
}

test "starting again in the middle of a throw sets out a fresh display, and keeps the aim" {
  tab = open_game()
  set_aim(tab, 32, 60)
  tab.click("Throw")
  wait(700ms)
  tab.click("Start again")
  wait(3s)
  expect score(tab) == ["5 of 6", "2 of 3", "1 on show", "0 (par 1)"]
  expect tab.is_visible("Medium, 2 left") and tab.value("Height") == "32"
}

test "starting again after throwing the last of a size goes back to that size" {
  tab = open_game()
  tab.click("Small, 1 left")
  throw(tab, 32, 40)
  tab.click("Start again")
  expect tab.attribute("Small, 1 left", "aria-pressed") == "true"
}

// The size that's picked, the height and the strength.
fn throw_lined_up(tab: BrowserTab) -> List<Text> {
  sizes = tab.texts(css(`.basket [aria-pressed="true"] b`)).map(it => Text(it.cut(' ').0))
  sizes + aim_shown(tab)
}

test "starting again lines up the latest throw, whichever sizes have run out" {
  set_time_limit(2m)
  tab = open_game()
  tab.click(each("Display 1: Top of the Heap", "Display 5: Along the Counter"))
  size_key = each("1", "2", "3")
  for count in 1..=3 {
    tab.press(size_key)
    var latest = List<Text>()
    for number in 1..=count {
      wait_for_verdict(tab)
      set_aim(tab, 53, 90 + number)
      latest = throw_lined_up(tab)
      tab.click("Throw")
    }

    tab.click("Start again")
    expect latest.size == 3 and throw_lined_up(tab) == latest
  }
}

test "a size that's picked after a throw is kept on starting again" {
  tab = open_game()
  tab.click("Small, 1 left")
  throw(tab, 53, 90)
  size = each("Medium", "Large")
  tab.click(css(".basket button", showing: size))
  tab.click("Start again")
  expect throw_lined_up(tab) == [size, "53", "90"]
}

test "the forecast names the first tomato to be hit, and warns of a bruise" {
  tab = open_game()
  set_aim(tab, 32, 60)
  expect tab.texts(css(".outlook")) == ["Hits Ezra with 99 N. That one's bruised already."]
  set_aim(tab, 17, 40)
  expect tab.texts(css(".outlook:not(.danger)")) == ["Hits Cosmo with 64 N. Cosmo can take 180."]
  set_aim(tab, 17, 100)
  expect tab.texts(css(".outlook.danger"))
    == ["Hits Cosmo with 256 N. That will bruise Cosmo and Gino."]
  tab.click("Small, 1 left")
  set_aim(tab, 53, 100)
  expect tab.texts(css(".outlook")) == ["This won't hit any tomato."]
}

type Ink = red | blue

// The forecast's colors along a short level path, against the pale street behind a five-row
// display.
fn inks_near(tab: BrowserTab, x: F64, y: F64) -> List<Ink> {
  colors = List.filled_by(13, step => color_at(tab, 5, x + F64(step - 6) * 0.05, y))
  Ink.all.filter(ink => colors.any(it => it.g < 120 and (it.r > it.b) == (ink == :red)))
}

test "the sentence, the line and the ring are red for a tomato that isn't the hardest hit" {
  tab = open_game()
  tab.click("Display 9: Overripe")
  set_aim(tab, 26, 69)
  wait(100ms)
  expect tab.texts(css(".outlook:not(.danger)")) == ["Hits Vera with 111 N. Vera can take 180."]

  // One path runs along the dotted line, and the other along the top of the ring.
  expect inks_near(tab, -7.5, 3.79) == [:blue] and inks_near(tab, -4.8, 4.72) == [:blue]

  set_aim(tab, 27, 75)
  wait(100ms)
  expect tab.texts(css(".outlook.danger")) == ["Hits Vera with 124 N. That will bruise Zita."]
  expect inks_near(tab, -7.5, 3.88) == [:red] and inks_near(tab, -4.67, 4.81) == [:red]

  tab.click("Throw")
  wait_for_verdict(tab)
  expect remark(tab).contains("You've bruised Zita, with 92 N against a firmness of 70.")
  expect not remark(tab).contains("bruised Vera")
}

test "the sound stays off after a reload" {
  tab = open_game()
  tab.click("Turn sound off")
  reload(tab)
  expect tab.is_visible("Turn sound on")
}

test "a new player is shown what to do, until their first throw" {
  tab = open_game()
  expect tab.count(css(".prompt")) == 1
  tab.click("How to play")
  expect tab.has_text(css("dialog"), "it never recovers")
  expect tab.has_text(css("dialog"), "no more bruised tomatoes are on show than you found")
  for button in ["Build a display", "Keep it", "Copy link", "Rename", "Edit a copy", "Remove"] {
    expect tab.has_text(css("dialog"), button)
  }

  tab.click("Got it")
  throw(tab, 17, 40)
  expect tab.count(css(".prompt")) == 0
}

test "the page fits a phone, with the picture and the Throw button both in view" {
  tab = open_game()
  tab.resize(360, 700)
  wait(200ms)
  expect not tab.overflows_horizontally(css("html"))
  button = tab.bounding_box("Throw")
  expect button.y + button.height <= 700.0
}

test "random clicks and keys break nothing" {
  set_time_limit(2m)
  open_game().run_random_steps(80)
}

// Counts the white points on a short level path that crosses a line.
fn line_width(tab: BrowserTab, x: F64, y: F64) -> Int {
  List
    .filled_by(21, step => x + F64(step - 10) * 0.02)
    .count(at => is_white(color_at(tab, 3, at, y)))
}

test "a line is wider where more weight is carried" {
  tab = open_game()

  // Both start at the middle row's left tomato. The outer one has the top tomato's weight too.
  expect line_width(tab, -1.52, 1.9) > line_width(tab, -0.5, 1.9) > 0
}

test "the picture shows the tomato where it's held, and a ring where it will hit" {
  tab = open_game()
  bare = color_at(tab, 3, -2.4, 4.8)
  set_aim(tab, 32, 60)
  wait(100ms)
  expect is_ripe(color_at(tab, 3, -11.1, 4.3))
  expect color_at(tab, 3, -2.4, 4.8).b > bare.b + 15
}
