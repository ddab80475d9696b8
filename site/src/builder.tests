import test_tabs { BrowserTab, css, wait }
import ./helpers {
  aim_shown, build, color_at, draft_basket, draft_rows, is_brown, is_ripe, open_game, pixel_of,
  place, set_aim,
}

with test_tabs

fn open_builder() -> BrowserTab {
  tab = open_game()
  tab.click("Build a display")
  tab
}

test "the draft begins plain, and its changes outlast a reload" {
  tab = open_builder()
  expect draft_rows(tab) == "o-oo-ooo" and draft_basket(tab) == ["0", "1", "0"]
  expect tab.value("Title") == ""
  tab.type("Title", "Soft ")
  tab.click("Add a large tomato")
  build(tab, "g-vx-fso")
  tab.reload()
  tab.click("Build a display")
  expect draft_rows(tab) == "g-vx-fso" and draft_basket(tab) == ["0", "1", "1"]
  expect tab.value("Title") == "Soft "
}

test "the stall shows the draft, and a press on a tomato changes that one" {
  tab = open_builder()
  build(tab, "o-gx-ooo")
  wait(100ms)
  gap = color_at(tab, 3, -1.5, 2.8)
  expect gap.g > gap.r and is_brown(color_at(tab, 3, 0.3, 2.8))
  expect is_ripe(color_at(tab, 3, -0.7, 4.5))

  (canvas, button) = (tab.bounding_box(css("canvas")), tab.bounding_box(place(1, 1)))
  center = pixel_of(tab, 3, 1.01, 2.77)
  expect (button.x + button.width / 2.0 - canvas.x - center.x).abs() < 1.0
  expect (button.y + button.height / 2.0 - canvas.y - center.y).abs() < 1.0
  expect tab.name_of(place(1, 1)) == "Row 2, place 2: Bruised"
}

test "there are three to six rows, and one to six in the basket" {
  tab = open_builder()
  expect tab.is_disabled("Take away a row") and tab.is_disabled("Take away a medium tomato")
  build(tab, "x-oo-fff")
  for _ in 0..3 { tab.click("Add a row") }
  expect draft_rows(tab) == "x-oo-fff-oooo-ooooo-oooooo" and tab.is_disabled("Add a row")
  tab.click("Take away a row")
  expect draft_rows(tab) == "x-oo-fff-oooo-ooooo"

  for _ in 0..5 { tab.click("Add a small tomato") }
  expect tab.is_disabled("Add a large tomato") and tab.is_disabled("Take away a large tomato")
  tab.click("Take away a medium tomato")
  expect draft_basket(tab) == ["5", "0", "0"]
}

test "the title field takes 30 characters, besides the spaces at its ends" {
  tab = open_builder()
  full = "🍅".repeat(30)
  tab.type("Title", " {full} ")
  expect tab.value("Title") == " {full} "
  for _ in 0..2 {
    tab.type("Title", "{full}!")
    expect tab.value("Title") == full
  }
}

test "the keyboard reaches each place and fills it, and the keys for throwing do nothing" {
  tab = open_builder()
  for key in ["g", "up", "down", "v", "right", "right", "enter", "down", "f", "tab", "s"] {
    tab.press(key)
  }

  expect draft_rows(tab) == "g-vx-ofs"
  for key in ["up", "left", "o", "t", "r", "3"] { tab.press(key) }
  expect draft_rows(tab) == "g-ox-ofs"
  tab.click("Display 1: Top of the Heap")
  expect aim_shown(tab) == ["18", "40"]
    and tab.attribute("Medium, 2 left", "aria-pressed") == "true"
}

test "going to build in the middle of a throw earns nothing" {
  tab = open_game()
  set_aim(tab, 32, 60)
  tab.click("Throw")
  wait(500ms)
  tab.click("Build a display")
  wait(10s)
  expect tab.count(css(".earned")) == 0
}

test "a saved draft that isn't a pyramid is ignored" {
  tab = open_game()
  tab.store(
    :local,
    "draft",
    `{"title":"T","rows":[["gap"]],"basket":{"small":1,"medium":0,"large":0}}`,
  )
  tab.click("Build a display")
  expect draft_rows(tab) == "o-oo-ooo"
}
