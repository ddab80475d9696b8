import test_tabs { BrowserTab, css, open_blank_tab, wait }
import ./filling
import ./helpers {
  big_link, build, card, copy_link, draft_basket, draft_rows, heading, heap_file, heap_link,
  open_game, open_on_phone, pixel_of, reload, remove, score, shelf_shown, soft_spot_link,
  soft_spot_solution, stars_in, throw_as_hinted, throw_each, throws_shown, try_soft_spot, visit,
  wait_for_verdict,
}
import ./stand { Stand }

with test_tabs

fn keep_soft_spot() -> BrowserTab {
  tab = open_game()
  try_soft_spot(tab)
  throw_each(tab, soft_spot_solution)
  tab.click("Keep it")
  tab
}

test "Keep it shelves the display with no stars, and opens it with the trial's throws as par" {
  set_time_limit(2m)
  tab = keep_soft_spot()
  expect shelf_shown(tab) == [("Soft Spot", 0)] and heading(tab) == "Soft Spot"
  expect score(tab) == ["4 of 6", "1 of 3", "1 on show", "0 (par 2)"]
  expect copy_link(tab) == soft_spot_link
  for _ in 0..2 { throw_as_hinted(tab) }
  expect card(tab) == ["A perfect swap!", "6 sound tomatoes and 3 complete rows, in 2 throws."]
  expect stars_in(tab, ".result") == 3 and tab.count(css(".result button")) == 0
  reload(tab)
  expect shelf_shown(tab) == [("Soft Spot", 3)] and heading(tab) == "1. Top of the Heap"
  tab.click(css(".shelf .open"))
  expect heading(tab) == "Soft Spot" and throws_shown(tab) == "0 (par 2)"
}

test "Keep it shelves what was tried, though another tab has changed the draft" {
  (tab, other) = (open_game(), open_game())
  try_soft_spot(tab)
  other.click("Build a display")
  other.type("Title", "Changed")
  build(other, "x-xx-xxx")
  throw_each(tab, soft_spot_solution)
  tab.click("Keep it")
  wait(100ms)
  expect shelf_shown(other) == [("Soft Spot", 0)]
  expect score(tab) == ["4 of 6", "1 of 3", "1 on show", "0 (par 2)"]
}

test "a display that can't be saved can still be built, kept and played" {
  tab = open_game()
  tab.set_storage_full(true)
  try_soft_spot(tab)
  throw_each(tab, soft_spot_solution)
  tab.click("Keep it")
  wait(1s)
  tab.click("Start again")
  expect shelf_shown(tab) == [("Soft Spot", 0)] and heading(tab) == "Soft Spot"
}

test "a copy is a display of its own, and one that's removed loses its stars and position" {
  set_time_limit(2m)
  tab = open_game(soft_spot_link)
  for _ in 0..2 { throw_as_hinted(tab) }
  tab.click("Edit a copy of Soft Spot")
  expect draft_rows(tab) == "g-vx-ooo" and draft_basket(tab) == ["1", "0", "1"]
  build(tab, "g-fx-ooo")
  expect not tab.is_visible("Keep it")
  tab.click("Try it")
  for step in soft_spot_solution {
    expect not tab.is_visible("Keep it")
    throw_each(tab, [step])
  }

  tab.click("Keep it")
  expect shelf_shown(tab) == [("Soft Spot", 3), ("Soft Spot", 0)]
  expect copy_link(tab, css(".shelf li:first-child button", showing: "Copy link")) == soft_spot_link

  remove(tab, "Soft Spot")
  expect shelf_shown(tab) == [("Soft Spot", 0)] and heading(tab) == "Soft Spot"
  visit(tab, soft_spot_link)
  expect shelf_shown(tab) == [("Soft Spot", 0), ("Soft Spot", 0)]
  expect copy_link(tab, css(".shelf li:last-child button", showing: "Copy link")) == soft_spot_link
}

test "Remove asks first, and each tab that had the display open goes to where it would resume" {
  other = open_game(soft_spot_link)
  other.store(:local, "progress", `{"best":{"Top of the Heap":2}}`)
  tab = open_game(soft_spot_link)
  tab.click("Remove Soft Spot")
  tab.click("Cancel")
  expect shelf_shown(tab) == [("Soft Spot", 0)] and heading(tab) == "Soft Spot"

  // The other tab's last throw is in the air, and mustn't bring the display back.
  throw_as_hinted(other)
  other.click("Hint")
  other.click("Throw")
  remove(tab, "Soft Spot")
  wait(10s)
  expect heading(tab) == "2. The Far End" and heading(other) == "2. The Far End"
  reload(tab)
  expect shelf_shown(tab).is_empty() and shelf_shown(other).is_empty()
  expect stars_in(tab, ".levels") == 2
}

test "two tabs that shelve and mend at the same moment keep each other's displays and stars" {
  link = "/?rows=x-oo-ooo&basket=m&throws=m32.60&title="
  tabs = [open_blank_tab(), open_blank_tab()]
  for number, tab in tabs { tab.visit("{link}Tab{number}") }
  wait(100ms)
  for tab in tabs {
    tab.set_frame_rate(10)
    tab.click("Hint")
    tab.click("Throw")
  }

  for tab in tabs { wait_for_verdict(tab) }
  wait(100ms)
  expect shelf_shown(tabs[0]) == shelf_shown(tabs[1])
  expect shelf_shown(tabs[0]).sorted() == [("Tab0", 3), ("Tab1", 3)]
}

test "a shorter solution from another tab is par from the next round, and stars don't undo it" {
  link = "/?rows=x-oo-ooo&basket=sm&title=T&throws="
  tab = open_game("{link}s53.100-m32.60")
  other = open_game("{link}m32.60")
  for _ in 0..2 { throw_as_hinted(tab) }
  tab.click("Start again")
  wait(100ms)
  expect throws_shown(tab) == "0 (par 1)" and shelf_shown(other) == [("T", 3)]
}

test "on a phone, a touch changes each of a copy's 21 places, and no other" {
  set_time_limit(2m)
  tab = open_on_phone(390, 844, big_link)
  tab.tap("Edit a copy of Big")
  tab.tap("Very soft")
  expect not tab.overflows_horizontally(css("html"))

  stand = Stand { rows: 6 }
  var expected = filling.rows_of("x-sx-ooo-osox-oosoo-fooofo")
  for place in stand.places() {
    center = stand.center_of(place)
    pixel = pixel_of(tab, 6, center.x, center.y)
    tab.finger_down(css(".places"), pixel.x, pixel.y)
    tab.finger_up()
    expected[5 - place.row][place.column] = :very_soft
    expect draft_rows(tab) == filling.write_rows(expected)
  }

  frame = tab.bounding_box(css(".draft"))
  for box in tab.bounding_boxes(css(".places button")) {
    expect min(box.width, box.height) >= 40.0
    expect frame.x <= box.x and box.x + box.width <= frame.x + frame.width
    expect frame.y <= box.y and box.y + box.height <= frame.y + frame.height
  }
}

test "random clicks and keys break nothing on the shelf, in the draft or in a trial" {
  set_time_limit(3m)
  tab = open_game(soft_spot_link)
  steps: List<Str> = each(
    [],
    ["Rename Soft Spot"],
    ["Edit a copy of Soft Spot"],
    ["Edit a copy of Soft Spot", "Try it"],
  )
  for step in steps { tab.click(step) }
  tab.run_random_steps(60)
}

test "a saved display that this version can't read is left as it is" {
  saved = `{"stars":3,"from":"a later version"}`
  tab = open_game()
  tab.store_file(heap_file, saved.bytes)
  visit(tab, heap_link)
  throw_as_hinted(tab)
  wait(100ms)
  expect stars_in(tab, ".result") == 3 and tab.stored_file(heap_file)?.text() == saved
  expect tab.texts(css(".shelf p")) == ["Your displays couldn't be read. Reload to try again."]
}

test "beside a display that can't be read, whose link plays unsaved, the rest still earn stars" {
  set_time_limit(2m)
  unread = "Your displays couldn't be read. Reload to try again."
  tab = open_game(soft_spot_link)
  tab.store_file(heap_file, `{"stars":3,"from":"a later version"}`.bytes)
  visit(tab, heap_link)
  expect heading(tab) == "Heap" and tab.is_enabled("Throw")
  expect tab.texts(css(".play .alert")) == ["What you earn or keep here won't be saved."]
  expect not tab.has_text(css(".round-buttons"), "Copy link")
  expect tab.texts(css(".shelf p")) == [unread] and shelf_shown(tab) == [("Soft Spot", 0)]

  tab.click(css(".shelf .open"))
  expect tab.count(css(".play .alert")) == 0 and tab.has_text(css(".round-buttons"), "Copy link")
  for _ in 0..2 { throw_as_hinted(tab) }
  wait(100ms)
  reload(tab)
  expect tab.texts(css(".shelf p")) == [unread] and shelf_shown(tab) == [("Soft Spot", 3)]
}
