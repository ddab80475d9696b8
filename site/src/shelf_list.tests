import test_tabs { BrowserTab, css, open_blank_tab, wait }
import ./helpers {
  build, card, copy_link, draft_basket, draft_rows, heading, open_game, reload, remove, score,
  shelf_shown, soft_spot_link, soft_spot_solution, stars_in, throw_as_hinted, throw_each,
  throws_shown, try_soft_spot, visit, wait_for_verdict,
}

with test_tabs

fn keep_soft_spot() -> BrowserTab {
  tab = open_game()
  try_soft_spot(tab)
  throw_each(tab, soft_spot_solution)
  tab.click("Keep it")
  tab
}

test "Keep it shelves the display with no stars, and opens it with the trial's throws as par" {
  set_time_limit(2m)
  tab = keep_soft_spot()
  expect shelf_shown(tab) == [("Soft Spot", 0)] and heading(tab) == "Soft Spot"
  expect score(tab) == ["4 of 6", "1 of 3", "1 on show", "0 (par 2)"]
  expect copy_link(tab) == soft_spot_link
  for _ in 0..2 { throw_as_hinted(tab) }
  expect card(tab) == ["A perfect swap!", "6 sound tomatoes and 3 complete rows, in 2 throws."]
  expect stars_in(tab, ".result") == 3 and tab.count(css(".result button")) == 0
  reload(tab)
  expect shelf_shown(tab) == [("Soft Spot", 3)] and heading(tab) == "1. Top of the Heap"
  tab.click(css(".shelf .open"))
  expect heading(tab) == "Soft Spot" and throws_shown(tab) == "0 (par 2)"
}

test "Keep it shelves what was tried, though another tab has changed the draft" {
  (tab, other) = (open_game(), open_game())
  try_soft_spot(tab)
  other.click("Build a display")
  other.type("Title", "Changed")
  build(other, "x-xx-xxx")
  throw_each(tab, soft_spot_solution)
  tab.click("Keep it")
  wait(100ms)
  expect shelf_shown(other) == [("Soft Spot", 0)]
  expect score(tab) == ["4 of 6", "1 of 3", "1 on show", "0 (par 2)"]
}

test "a display that can't be saved can still be built, kept and played" {
  tab = open_game()
  tab.set_storage_full(true)
  try_soft_spot(tab)
  throw_each(tab, soft_spot_solution)
  tab.click("Keep it")
  wait(1s)
  tab.click("Start again")
  expect shelf_shown(tab) == [("Soft Spot", 0)] and heading(tab) == "Soft Spot"
}

test "a copy is a display of its own, and one that's removed loses its stars and position" {
  set_time_limit(2m)
  tab = open_game(soft_spot_link)
  for _ in 0..2 { throw_as_hinted(tab) }
  tab.click("Edit a copy of Soft Spot")
  expect draft_rows(tab) == "g-vx-ooo" and draft_basket(tab) == ["1", "0", "1"]
  build(tab, "g-fx-ooo")
  expect not tab.is_visible("Keep it")
  tab.click("Try it")
  for step in soft_spot_solution {
    expect not tab.is_visible("Keep it")
    throw_each(tab, [step])
  }

  tab.click("Keep it")
  expect shelf_shown(tab) == [("Soft Spot", 3), ("Soft Spot", 0)]
  expect copy_link(tab, css(".shelf li:first-child button", showing: "Copy link")) == soft_spot_link

  remove(tab, "Soft Spot")
  expect shelf_shown(tab) == [("Soft Spot", 0)] and heading(tab) == "Soft Spot"
  visit(tab, soft_spot_link)
  expect shelf_shown(tab) == [("Soft Spot", 0), ("Soft Spot", 0)]
  expect copy_link(tab, css(".shelf li:last-child button", showing: "Copy link")) == soft_spot_link
}

test "Remove asks first, and each tab that had the display open goes to where it would resume" {
  other = open_game(soft_spot_link)
  other.store(:local, "progress", `{"best":{"Top of the Heap":2}}`)
  tab = open_game(soft_spot_link)
  tab.click("Remove Soft Spot")
  tab.click("Cancel")
  expect shelf_shown(tab) == [("Soft Spot", 0)] and heading(tab) == "Soft Spot"

  // The other tab's last throw is in the air, and mustn't bring the display back.
  throw_as_hinted(other)
  other.click("Hint")
  other.click("Throw")
  remove(tab, "Soft Spot")
  wait(10s)
  expect heading(tab) == "2. The Far End" and heading(other) == "2. The Far End"
  reload(tab)
  expect shelf_shown(tab).is_empty() and shelf_shown(other).is_empty()
  expect stars_in(tab, ".levels") == 2
}

test "two tabs that shelve and mend at the same moment keep each other's displays and stars" {
  link = "/?rows=x-oo-ooo&basket=m&throws=m32.60&title="
  tabs = [open_blank_tab(), open_blank_tab()]
  for number, tab in tabs { tab.visit("{link}Tab{number}") }
  wait(100ms)
  for tab in tabs {
    tab.set_frame_rate(10)
    tab.click("Hint")
    tab.click("Throw")
  }

  for tab in tabs { wait_for_verdict(tab) }
  wait(100ms)
  expect shelf_shown(tabs[0]) == shelf_shown(tabs[1])
  expect shelf_shown(tabs[0]).sorted() == [("Tab0", 3), ("Tab1", 3)]
}

test "a shorter solution from another tab is par from the next round, and stars don't undo it" {
  link = "/?rows=x-oo-ooo&basket=sm&title=T&throws="
  tab = open_game("{link}s53.100-m32.60")
  other = open_game("{link}m32.60")
  for _ in 0..2 { throw_as_hinted(tab) }
  tab.click("Start again")
  wait(100ms)
  expect throws_shown(tab) == "0 (par 1)" and shelf_shown(other) == [("T", 3)]
}

test "random clicks and keys break nothing on the shelf, in the draft or in a trial" {
  set_time_limit(3m)
  tab = open_game(soft_spot_link)
  steps: List<Str> = each(
    [],
    ["Rename Soft Spot"],
    ["Edit a copy of Soft Spot"],
    ["Edit a copy of Soft Spot", "Try it"],
  )
  for step in steps { tab.click(step) }
  tab.run_random_steps(60)
}
