import test_tabs { BrowserTab, css, wait }
import ./helpers {
  build, card, copy_link, soft_spot_link, heading, open_game, score, shelf_shown,
  soft_spot_solution, stars_in, throw, throw_as_hinted, throw_each, try_soft_spot,
}

with test_tabs

fn keep_soft_spot() -> BrowserTab {
  tab = open_game()
  try_soft_spot(tab)
  throw_each(tab, soft_spot_solution)
  tab.click("Keep it")
  tab
}

test "Keep it shelves the display with no stars, and opens it with the trial's throws as par" {
  set_time_limit(2m)
  tab = keep_soft_spot()
  expect shelf_shown(tab) == [("Soft Spot", 0)] and heading(tab) == "Soft Spot"
  expect score(tab) == ["4 of 6", "1 of 3", "1 on show", "0 (par 2)"]
  expect copy_link(tab) == soft_spot_link
  for _ in 0..2 { throw_as_hinted(tab) }
  expect card(tab) == ["A perfect swap!", "6 sound tomatoes and 3 complete rows, in 2 throws."]
  expect stars_in(tab, ".result") == 3 and tab.count(css(".result button")) == 0
  tab.reload()
  wait(100ms)
  expect shelf_shown(tab) == [("Soft Spot", 3)] and heading(tab) == "1. Top of the Heap"
  tab.click(css(".shelf .open"))
  expect heading(tab) == "Soft Spot" and score(tab)[3] == "0 (par 2)"
}

test "Keep it shelves what was tried, though another tab has changed the draft" {
  (tab, other) = (open_game(), open_game())
  try_soft_spot(tab)
  other.click("Build a display")
  other.type("Title", "Changed")
  build(other, "x-xx-xxx")
  throw_each(tab, soft_spot_solution)
  tab.click("Keep it")
  wait(100ms)
  expect shelf_shown(other) == [("Soft Spot", 0)]
  expect score(tab) == ["4 of 6", "1 of 3", "1 on show", "0 (par 2)"]
}

test "a display that can't be saved can still be built, kept and played" {
  tab = open_game()
  tab.set_storage_full(true)
  try_soft_spot(tab)
  throw_each(tab, soft_spot_solution)
  tab.click("Keep it")
  wait(1s)
  tab.click("Start again")
  expect shelf_shown(tab) == [("Soft Spot", 0)] and heading(tab) == "Soft Spot"
}
