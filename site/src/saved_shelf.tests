import test_tabs { css, wait }
import ./helpers {
  heading, heap_file, heap_link, open_game, reload, shelf_shown, soft_spot_link, stars_in,
  throw_as_hinted, visit,
}

with test_tabs

const later_form = `{"stars":3,"from":"a later version"}`
const unread = "Your displays couldn't be read. Reload to try again."

test "a saved display that this version can't read is left as it is" {
  tab = open_game()
  tab.store_file(heap_file, later_form.bytes)
  visit(tab, heap_link)
  throw_as_hinted(tab)
  wait(100ms)
  expect stars_in(tab, ".result") == 3 and tab.stored_file(heap_file)?.text() == later_form
  expect tab.texts(css(".shelf p")) == [unread]
}

test "beside a display that can't be read, whose link plays unsaved, the rest still earn stars" {
  set_time_limit(2m)
  tab = open_game(soft_spot_link)
  tab.store_file(heap_file, later_form.bytes)
  visit(tab, heap_link)
  expect heading(tab) == "Heap" and tab.is_enabled("Throw")
  expect tab.texts(css(".play .alert")) == ["What you earn or keep here won't be saved."]
  expect not tab.has_text(css(".round-buttons"), "Copy link")
  expect tab.texts(css(".shelf p")) == [unread] and shelf_shown(tab) == [("Soft Spot", 0)]

  tab.click(css(".shelf .open"))
  expect tab.count(css(".play .alert")) == 0 and tab.has_text(css(".round-buttons"), "Copy link")
  for _ in 0..2 { throw_as_hinted(tab) }
  wait(100ms)
  reload(tab)
  expect tab.texts(css(".shelf p")) == [unread] and shelf_shown(tab) == [("Soft Spot", 3)]
}
