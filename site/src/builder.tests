import test_tabs { BrowserTab, css, wait }
import ./filling { rows_of, write_rows }
import ./helpers {
  aim_shown, big_link, build, card, color_at, draft_basket, draft_rows, is_brown, is_ripe,
  open_game, open_on_phone, pixel_of, place, reload, score, set_aim, shelf_shown, soft_spot_link,
  stars_in, throw, throw_each, try_soft_spot, visit,
}

with test_tabs

fn open_builder() -> BrowserTab {
  tab = open_game()
  tab.click("Build a display")
  tab
}

test "the draft begins plain, and its changes outlast a reload" {
  tab = open_builder()
  expect draft_rows(tab) == "o-oo-ooo" and draft_basket(tab) == ["0", "1", "0"]
  expect tab.value("Title") == ""
  tab.type("Title", "Soft ")
  tab.click("Add a large tomato")
  build(tab, "g-vx-fso")
  reload(tab)
  tab.click("Build a display")
  expect draft_rows(tab) == "g-vx-fso" and draft_basket(tab) == ["0", "1", "1"]
  expect tab.value("Title") == "Soft "
}

test "the stall shows the draft, and a press on a tomato changes that one" {
  tab = open_builder()
  build(tab, "o-gx-ooo")
  wait(100ms)
  gap = color_at(tab, 3, -1.5, 2.8)
  expect gap.g > gap.r and is_brown(color_at(tab, 3, 0.3, 2.8))
  expect is_ripe(color_at(tab, 3, -0.7, 4.5))

  (canvas, button) = (tab.bounding_box(css("canvas")), tab.bounding_box(place(1, 1)))
  center = pixel_of(tab, 3, 1.01, 2.77)
  expect (button.x + button.width / 2.0 - canvas.x - center.x).abs() < 1.0
  expect (button.y + button.height / 2.0 - canvas.y - center.y).abs() < 1.0
  expect tab.name_of(place(1, 1)) == "Row 2, place 2: Bruised"
}

test "there are three to six rows, and one to six in the basket" {
  tab = open_builder()
  expect tab.is_disabled("Take away a row") and tab.is_disabled("Take away a medium tomato")
  build(tab, "x-oo-fff")
  for _ in 0..3 { tab.click("Add a row") }
  expect draft_rows(tab) == "x-oo-fff-oooo-ooooo-oooooo" and tab.is_disabled("Add a row")
  tab.click("Take away a row")
  expect draft_rows(tab) == "x-oo-fff-oooo-ooooo"

  for _ in 0..5 { tab.click("Add a small tomato") }
  expect tab.is_disabled("Add a large tomato") and tab.is_disabled("Take away a large tomato")
  tab.click("Take away a medium tomato")
  expect draft_basket(tab) == ["5", "0", "0"]
}

test "the title field takes 30 characters, besides the spaces at its ends" {
  tab = open_builder()
  full = "🍅".repeat(30)
  tab.type("Title", " {full} ")
  expect tab.value("Title") == " {full} "
  for _ in 0..2 {
    tab.type("Title", "{full}!")
    expect tab.value("Title") == full
  }
}

test "the keyboard reaches each place and fills it, and the keys for throwing do nothing" {
  tab = open_builder()
  for key in ["g", "up", "down", "v", "right", "right", "enter", "down", "f", "tab", "s"] {
    tab.press(key)
  }

  expect draft_rows(tab) == "g-vx-ofs"
  for key in ["up", "left", "o", "t", "r", "3"] { tab.press(key) }
  expect draft_rows(tab) == "g-ox-ofs"
  tab.click("Display 1: Top of the Heap")
  expect aim_shown(tab) == ["18", "40"]
    and tab.attribute("Medium, 2 left", "aria-pressed") == "true"
}

test "on a phone, a touch changes each of a copy's 21 places, and no other" {
  set_time_limit(2m)
  tab = open_on_phone(390, 844, big_link)
  tab.tap("Edit a copy of Big")
  tab.tap("Very soft")
  expect not tab.overflows_horizontally(css("html"))

  stand = Stand { rows: 6 }
  var expected = rows_of("x-sx-ooo-osox-oosoo-fooofo")
  for place in stand.places() {
    center = stand.center_of(place)
    pixel = pixel_of(tab, 6, center.x, center.y)
    tab.finger_down(css(".places"), pixel.x, pixel.y)
    tab.finger_up()
    expected[5 - place.row][place.column] = :very_soft
    expect draft_rows(tab) == write_rows(expected)
  }

  frame = tab.bounding_box(css(".draft"))
  for box in tab.bounding_boxes(css(".places button")) {
    expect min(box.width, box.height) >= 40.0
    expect frame.x <= box.x and box.x + box.width <= frame.x + frame.width
    expect frame.y <= box.y and box.y + box.height <= frame.y + frame.height
  }
}

test "going to build in the middle of a throw earns nothing" {
  tab = open_game()
  set_aim(tab, 32, 60)
  tab.click("Throw")
  wait(500ms)
  tab.click("Build a display")
  wait(10s)
  expect tab.count(css(".earned")) == 0
}

test "opening a link and playing it leaves the draft alone" {
  tab = open_builder()
  tab.type("Title", "Mine")
  build(tab, "x-oo-ooo")
  visit(tab, soft_spot_link)
  throw_each(tab, [(:large, 18, 35)])
  tab.click("Build a display")
  expect tab.value("Title") == "Mine"
  expect draft_rows(tab) == "x-oo-ooo" and draft_basket(tab) == ["0", "1", "0"]
  expect tab.address() == "/" and shelf_shown(tab) == [("Soft Spot", 0)]
}

test "a saved draft that isn't a pyramid is ignored" {
  tab = open_game()
  tab.store(
    :local,
    "draft",
    `{"title":"T","rows":[["gap"]],"basket":{"small":1,"medium":0,"large":0}}`,
  )
  tab.click("Build a display")
  expect draft_rows(tab) == "o-oo-ooo"
}

fn refusal(tab: BrowserTab) -> List<Text> {
  tab.click("Try it")
  tab.texts(css(".advice"))
}

test "Try it gives the first reason to refuse, and otherwise starts a trial" {
  tab = open_builder()
  expect refusal(tab) == ["Give it a title."]
  tab.type("Title", "Soft Spot")
  expect not tab.is_visible("Give it a title.")
  expect refusal(tab) == ["There's nothing to mend."]
  build(tab, "o-gx-ooo")
  expect refusal(tab) == ["Every tomato needs two beneath it."]
  build(tab, "g-vx-ooo")
  expect refusal(tab) == ["The basket needs at least 2."]
  for step in ["Add a large", "Add a small", "Take away a medium"] { tab.click("{step} tomato") }
  tab.click("Try it")
  expect score(tab) == ["4 of 6", "1 of 3", "1 on show", "0 so far"]
  expect tab.texts(css(".round-buttons > button"))
    == ["Start again", "Slow replay", "Roll call", "Back to building"]
}

test "a trial earns no star, and its throws don't change the draft" {
  tab = open_game()
  try_soft_spot(tab)
  throw_each(tab, [(:large, 18, 60), (:small, 34, 25)])
  expect score(tab) == ["5 of 6", "2 of 3", "1 on show", "2 so far"]
  expect card(tab) == [
    "Not mended yet",
    "5 sound tomatoes and 2 complete rows, in 2 throws.",
    "The basket is empty.",
  ]
  expect tab.count(css(".result .stars")) == 0 and tab.texts(css(".result button")) == ["Try again"]
  tab.click("Back to building")
  reload(tab)
  tab.click("Build a display")
  expect draft_rows(tab) == "g-vx-ooo" and draft_basket(tab) == ["1", "0", "1"]
}

test "mending a trial earns nothing for the one of the twelve that has its title" {
  tab = open_builder()
  tab.type("Title", "Top of the Heap")
  build(tab, "x-oo-ooo")
  tab.click("Try it")
  throw(tab, 32, 60)
  expect card(tab) == ["It can be mended", "6 sound tomatoes and 3 complete rows, in 1 throw."]
  expect stars_in(tab, "main") == 0 and tab.stored(:local, "progress") is none
}

test "holding Enter down on Back to building doesn't change the draft" {
  tab = open_game()
  try_soft_spot(tab)
  tab.focus("Back to building")
  tab.key_down("enter")
  tab.key_repeat("enter")
  tab.key_up("enter")
  expect tab.is_focused(place(0, 0)) and draft_rows(tab) == "g-vx-ooo"
}

test "a high aim outlasts going back to building, unless the pyramid gets too low for it" {
  tab = open_builder()
  tab.type("Title", "Tall")
  build(tab, "g-oo-ooo")
  tab.click("Add a row")
  tab.click("Try it")
  set_aim(tab, 65, 20)
  for step in ["Back to building", "Try it"] { tab.click(step) }
  expect aim_shown(tab) == ["65", "20"]
  for step in ["Back to building", "Take away a row", "Try it"] { tab.click(step) }
  expect aim_shown(tab) == ["53", "20"]
}
