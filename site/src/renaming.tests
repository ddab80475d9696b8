import test_tabs { BrowserTab, css, wait }
import ./helpers {
  aim_shown, big_link, copy_link, heading, heap_file, heap_json, heap_link, open_game,
  open_on_phone, reload, remove, rename, score, shelf_shown, soft_spot_link, stars_in,
  throw_as_hinted, throw_each, throws_shown, visit, wait_for_verdict,
}

with test_tabs

const first_display = "Display 1: Top of the Heap"

fn is_asking(tab: BrowserTab) -> Bool { tab.is_visible("Rename this display") }
fn refusal(tab: BrowserTab) -> Text { tab.texts(css("dialog [role=alert]")).join("") }

test "a renamed display is the same puzzle, with its stars and position" {
  set_time_limit(2m)
  tab = open_game(soft_spot_link)
  for _ in 0..2 { throw_as_hinted(tab) }
  visit(tab, heap_link)
  tab.click(first_display)
  tab.click("Rename Soft Spot")
  expect tab.value("Title") == "Soft Spot" and tab.is_focused("Title")
  tab.type("Title", "  Gently Does It ")
  tab.press("enter")
  expect not is_asking(tab) and shelf_shown(tab) == [("Gently Does It", 3), ("Heap", 0)]
  expect heading(tab) == "1. Top of the Heap" and tab.is_focused("Rename Gently Does It")
  reload(tab)
  expect shelf_shown(tab) == [("Gently Does It", 3), ("Heap", 0)] and stars_in(tab, ".levels") == 0

  tab.click(css(".shelf li:first-child .open"))
  expect score(tab) == ["4 of 6", "1 of 3", "1 on show", "0 (par 2)"]
  tab.click("Hint")
  expect aim_shown(tab) == ["18", "35"] and tab.attribute("Large, 1 left", "aria-pressed") == "true"
  expect copy_link(tab) == "/?rows=g-vx-ooo&basket=sl&throws=l18.35-s34.25&title=Gently%20Does%20It"
  tab.click("Build a display")
  expect tab.value("Title") == ""
  tab.click("Edit a copy of Gently Does It")
  expect tab.value("Title") == "Gently Does It"
  rename(tab, "Gently Does It", "Gentler")
  expect tab.value("Title") == "Gently Does It" and shelf_shown(tab)[0] == ("Gentler", 3)
}

test "a rename that's refused, cancelled or the same changes nothing" {
  tab = open_game(heap_link)
  tab.click(first_display)
  rename(tab, "Heap", "   ")
  expect refusal(tab) == "Give it a title." and is_asking(tab) and shelf_shown(tab) == [("Heap", 0)]
  tab.type("Title", "Tower")
  expect refusal(tab) == ""
  if each(true, false) { tab.press("escape") } else { tab.click("Cancel") }
  expect not is_asking(tab) and shelf_shown(tab) == [("Heap", 0)]
  tab.click("Rename Heap")
  expect tab.value("Title") == "Heap"
  tab.click("Save")
  expect not is_asking(tab) and shelf_shown(tab) == [("Heap", 0)]
  reload(tab)
  expect shelf_shown(tab) == [("Heap", 0)]
}

test "a click outside the question closes it, and forgets what was typed" {
  tab = open_game(heap_link)
  tab.click("Rename Heap")
  tab.type("Title", "Tower")
  tab.point_at(css("dialog"), -20.0, -20.0)
  tab.pointer_down()
  tab.pointer_up()
  expect not is_asking(tab) and shelf_shown(tab) == [("Heap", 0)] and tab.address() == heap_link
  tab.click("Rename Heap")
  expect tab.value("Title") == "Heap"
}

test "a new title is cut off at 30, shown as plain text, and kept apart from the twelve's" {
  tab = open_game(heap_link)
  tab.click(first_display)
  tab.click("Rename Heap")
  for _ in 0..2 {
    tab.type("Title", "A".repeat(31))
    expect tab.value("Title") == "A".repeat(30)
  }

  tab.click("Save")
  expect shelf_shown(tab) == [("A".repeat(30), 0)]
  rename(tab, "A".repeat(30), "Fish & <b>Chips")
  expect shelf_shown(tab) == [("Fish & <b>Chips", 0)]
  expect copy_link(tab, "Copy link to Fish & <b>Chips").ends_with("title=Fish%20%26%20%3Cb%3EChips")
  rename(tab, "Fish & <b>Chips", "Top of the Heap")
  tab.click(css(".shelf .open"))
  throw_each(tab, [(:medium, 32, 60)])
  expect shelf_shown(tab) == [("Top of the Heap", 3)] and stars_in(tab, ".levels") == 0
}

test "a title can be shared with another puzzle, but not with the same one" {
  tab = open_game(heap_link)
  throw_as_hinted(tab)
  for link in [soft_spot_link, heap_link.replace("Heap", "Twin"), "/"] { visit(tab, link) }
  rename(tab, "Twin", " Heap")
  expect refusal(tab) == "You already have this display under that title." and is_asking(tab)
  expect shelf_shown(tab) == [("Heap", 3), ("Soft Spot", 0), ("Twin", 0)]
  tab.type("Title", "Soft Spot")
  tab.click("Save")
  reload(tab)
  expect shelf_shown(tab) == [("Heap", 3), ("Soft Spot", 0), ("Soft Spot", 0)]
}

test "a link that was copied earlier shelves a display of its own, and a later one doesn't" {
  tab = open_game(soft_spot_link)
  tab.click(first_display)
  rename(tab, "Soft Spot", "Mine")
  for (link, open) in [
    (soft_spot_link, "Soft Spot"),
    (soft_spot_link.replace("Soft%20Spot", "Mine"), "Mine"),
  ] {
    visit(tab, link)
    expect shelf_shown(tab) == [("Mine", 0), ("Soft Spot", 0)] and heading(tab) == open
    expect tab.texts(css(".shelf [aria-current=true] b")) == [open]
  }
}

const sore_spot_link = soft_spot_link.replace("Soft", "Sore")

test "a round goes on while its display is renamed, key by key" {
  set_time_limit(2m)
  tab = open_game(soft_spot_link)
  throw_each(tab, [(:large, 18, 35)])
  tab.click("Rename Soft Spot")
  for key in "shift+s o r e space shift+s p o t enter".words() { tab.press(key) }
  expect heading(tab) == "Sore Spot"
    and score(tab) == ["5 of 6", "2 of 3", "0 on show", "1 (par 2)"]
  throw_each(tab, [(:small, 34, 25)])
  expect stars_in(tab, ".result") == 3 and tab.address() == sore_spot_link
  reload(tab)
  expect shelf_shown(tab) == [("Sore Spot", 3)] and heading(tab) == "Sore Spot"
}

test "a round goes on while another tab renames its display" {
  set_time_limit(2m)
  (tab, other) = (open_game(soft_spot_link), open_game())
  throw_each(tab, [(:large, 18, 35)])
  rename(other, "Soft Spot", "Sore Spot")
  expect heading(tab) == "Sore Spot" and throws_shown(tab) == "1 (par 2)" and other.address() == "/"
  throw_each(tab, [(:small, 34, 25)])
  wait(100ms)
  expect shelf_shown(tab) == [("Sore Spot", 3)] and shelf_shown(other) == [("Sore Spot", 3)]
  reload(tab)
  expect shelf_shown(tab) == [("Sore Spot", 3)] and heading(tab) == "Sore Spot"
}

test "a throw that's in the air earns its stars, whether it lands before Save or after" {
  set_time_limit(2m)
  (tab, other) = (open_game(heap_link), open_game())
  renamer = each(tab, other)
  tab.click("Hint")
  tab.click("Throw")
  renamer.click("Rename Heap")
  renamer.type("Title", "Tower")
  if each(true, false) { wait_for_verdict(tab) } else { expect score(tab)[0] == "… of 6" }
  renamer.press("enter")
  wait_for_verdict(tab)
  wait(100ms)
  expect shelf_shown(tab) == [("Tower", 3)] and shelf_shown(other) == [("Tower", 3)]
}

test "the link in a hidden tab follows every rename, whatever is in the title" {
  (tab, other) = (open_game("{heap_link}&from=chat"), open_game())
  expect tab.address() == "{heap_link}&from=chat"
  var before = "Heap"
  for title in ["50% & a+b #1 / ../🍅?", "Heap", "Tower's \\ top"] {
    tab.hide()
    rename(other, before, title)
    reload(tab)
    expect shelf_shown(tab) == [(title, 0)] and heading(tab) == title
    before = title
  }

  tab.show()
  tab.click(first_display)
  expect tab.address() == "/"
}

test "a tab that missed a rename doesn't bring the old title back when it's loaded again" {
  (tab, other) = (open_game(heap_link), open_game())
  for (from, to) in [("Heap", "Tower"), ("Tower", "Spire")] {
    visit(tab, "/icon.svg")
    rename(other, from, to)
    tab.back()
    wait(100ms)
    expect shelf_shown(tab) == [(to, 0)] and heading(tab) == to
    expect tab.address() == heap_link.replace("Heap", to)
  }

  // Opening the old link on purpose is different, even in this tab.
  visit(tab, heap_link)
  reload(tab)
  expect shelf_shown(tab) == [("Spire", 0), ("Heap", 0)] and heading(tab) == "Heap"
}

test "a rename that can't be saved costs no stars, and leaves no second display after a reload" {
  tab = open_game(heap_link)
  throw_as_hinted(tab)
  tab.set_storage_full(true)
  rename(tab, "Heap", "Tower")
  expect shelf_shown(tab) == [("Tower", 3)]
  reload(tab)
  expect shelf_shown(tab) == [("Heap", 3)]
}

test "the question keeps what was typed if another tab renames the display" {
  (tab, other) = (open_game(heap_link), open_game())
  tab.click("Rename Heap")
  tab.type("Title", "Spire")
  rename(other, "Heap", "Tower")
  expect shelf_shown(tab) == [("Tower", 0)] and is_asking(tab) and tab.value("Title") == "Spire"
  tab.click("Save")
  wait(100ms)
  expect shelf_shown(tab) == [("Spire", 0)] and shelf_shown(other) == [("Spire", 0)]
  expect tab.address() == heap_link.replace("Heap", "Spire")
}

test "the question goes if another tab removes the display" {
  (tab, other) = (open_game(heap_link), open_game())
  tab.click("Rename Heap")
  remove(other, "Heap")
  expect not is_asking(tab) and shelf_shown(tab).is_empty()
}

test "a display that was saved before there was a Rename is found, and renamed in its place" {
  rest = `"solution":[{"girth":"medium","height":32,"strength":60}],"stars":2,"position":0`
  tab = open_game()
  tab.store_file(heap_file, "\{\"display\":{heap_json},{rest}}".bytes)
  visit(tab, heap_link)
  expect shelf_shown(tab) == [("Heap", 2)]
  rename(tab, "Heap", "Tower")
  visit(tab, heap_link)
  expect shelf_shown(tab) == [("Tower", 2), ("Heap", 0)]
}

test "the largest display takes the longest title, and still fits a phone" {
  set_time_limit(2m)
  link = big_link.replace("throws=", "throws=m105.100-l105.100-")
  title = "🍅".repeat(30)
  tab = open_game(link)
  tab.resize(360, 700)
  rename(tab, "Big", "{title}🍅")
  expect heading(tab) == title and not tab.overflows_horizontally(css("html"))
  expect tab.address() == link.replace("Big", title.percent_encode())
}

test "on a phone, a display is renamed by touch, and each of its buttons is within reach" {
  tab = open_on_phone(390, 844, heap_link)
  tab.tap(first_display)
  tab.tap("Rename Heap")
  tab.type("Title", "Tower")
  tab.tap("Save")
  expect shelf_shown(tab) == [("Tower", 0)] and not tab.overflows_horizontally(css("html"))
  boxes = tab.bounding_boxes(css(".shelf button"))
  expect boxes.size == 5 and boxes.all(box => box.x >= 0.0 and box.x + box.width <= 390.0)
  expect boxes.all(box => boxes.count(other => other.overlaps(box)) == 1)
  for button in ["Copy link to", "Rename", "Remove"] {
    tab.tap("{button} Tower")
    tab.tap(if button == "Copy link to" { "Close" } else { "Cancel" })
  }

  tab.tap(css(".shelf .open"))
  expect heading(tab) == "Tower"
  tab.tap("Edit a copy of Tower")
  expect tab.value("Title") == "Tower"
}

test "if another tab renames a display, Copy link closes, and Remove's question takes the title" {
  (tab, other) = (open_game(heap_link), open_game())
  tab.click(each("Copy link", "Copy link to Heap"))
  rename(other, "Heap", "Tower")
  expect tab.count(css("dialog")) == 0 and tab.copied()?.ends_with("title=Heap") == true
  expect copy_link(tab) == heap_link.replace("Heap", "Tower")

  tab.click("Remove Tower")
  expect tab.is_visible("Remove “Tower”?")
  rename(other, "Tower", "Spire")
  expect tab.texts(css("dialog h2")) == ["Remove “Spire”?"] and shelf_shown(tab) == [("Spire", 0)]
  tab.click("Cancel")
  expect tab.count(css("dialog")) == 0 and shelf_shown(tab) == [("Spire", 0)]
  expect tab.is_focused("Remove Spire")
}

test "whichever of a display's buttons was pressed, no text or link keeps a title that has gone" {
  set_time_limit(2m)
  (tab, other) = (open_game(heap_link), open_game())
  tab.click(first_display)
  var title = "Tower 0"
  rename(other, "Heap", title)
  for number in 1..=tab.count(css(".shelf li > button")) {
    tab.click(css(".shelf li > button:nth-of-type({number})"))
    next = "Tower {number}"
    rename(other, title, next)
    expect not tab.has_text(css("body"), title)
    expect not tab.screen().contains(title.percent_encode())
    tab.press("escape")
    title = next
  }

  tab.click("Remove {title}")
  remove(other, title)
  expect not tab.has_text(css("body"), title)
}
