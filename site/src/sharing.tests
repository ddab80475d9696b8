import random
import test_tabs { BrowserTab, css, wait }
import ./helpers {
  aim_shown, big_link, card, copy_link, heading, heap_link, open_game, reload, remove, rename,
  room_for_fruit, score, shelf_shown, soft_spot_link, stars_in, throw_as_hinted, throw_each,
  throws_shown, visit,
}

with test_tabs

const complaint = "That link doesn't hold a display that can be mended."

test "a link opens a fresh round, whose best stars are kept apart from the twelve's" {
  set_time_limit(2m)
  tab = open_game(soft_spot_link)
  expect shelf_shown(tab) == [("Soft Spot", 0)] and heading(tab) == "Soft Spot"
  expect score(tab) == ["4 of 6", "1 of 3", "1 on show", "0 (par 2)"]
  expect aim_shown(tab) == ["18", "40"]
  for _ in 0..2 { throw_as_hinted(tab) }
  expect stars_in(tab, ".result") == 3
  reload(tab)
  expect shelf_shown(tab) == [("Soft Spot", 3)] and stars_in(tab, ".levels") == 0

  tab.click("Start again")
  throw_each(tab, [(:large, 18, 60), (:small, 34, 25)])
  expect stars_in(tab, ".result") == 1 and shelf_shown(tab) == [("Soft Spot", 3)]
}

test "a link stays in the address only until the player leaves its display" {
  tab = open_game(soft_spot_link)
  tab.click("Start again")
  expect tab.address() == soft_spot_link
  tab.click(each("Display 2: The Far End", "Build a display"))
  expect tab.address() == "/"
  reload(tab)
  expect heading(tab) == "1. Top of the Heap"
}

test "a link to a display that's shelved keeps its stars, and can only shorten its par" {
  set_time_limit(2m)
  heap = "/?rows=x-oo-ooo&title=Top%20of%20the%20Heap"
  first = "{heap}&basket=smml&throws=s53.100-m32.60"
  tab = open_game(first)
  expect throws_shown(tab) == "0 (par 2)"
  throw_each(tab, [(:small, 53, 100), (:medium, 32, 60)])
  expect stars_in(tab, ".result") == 3 and stars_in(tab, ".levels") == 0

  for link in ["{heap}&basket=lmms&throws=m32.60", "{heap}&basket=lmms&throws=m32.61", first] {
    visit(tab, link)
    expect shelf_shown(tab) == [("Top of the Heap", 3)] and throws_shown(tab) == "0 (par 1)"
    tab.click("Hint")
    expect aim_shown(tab) == ["32", "60"]
      and tab.attribute("Medium, 2 left", "aria-pressed") == "true"
  }

  visit(tab, "/")
  expect heading(tab) == "1. Top of the Heap"
}

test "a link that can't be mended saves nothing, and the game opens as usual" {
  set_time_limit(2m)
  tab = open_game()
  for query in [
    "rows=x-oo-ooo&basket=smml&title=T&throws=m32.5",
    "rows=x-oo-ooo&basket=smml&title=T&throws=m32.60-s53.100",
    "rows=x-oo-ooo&basket=smml&title=T&throws=s53.100-s53.100-m32.60",
    "rows=x-oo-ooo&basket=smml&title=T",
    "rows=x-oo-oo&basket=smml&title=T&throws=m32.60",
    "rows=x-oq-ooo&basket=smml&title=T&throws=m32.60",
    "rows=x-oo-ooo&basket=ssmmmll&title=T&throws=m32.60",
    "rows=x-oo-ooo&basket=smml&title={"T".repeat(31)}&throws=m32.60",
    "rows=x-oo-ooo&basket=smml&title=%20&throws=m32.60",
    "rows=g-oo-ooo&basket=m&throws=m54.5&title=Fish%20%26%20%3Cb%3EChips",
  ] {
    visit(tab, "/?{query}")
    expect tab.is_visible(complaint) and heading(tab) == "1. Top of the Heap"
    expect shelf_shown(tab).is_empty() and tab.stored_keys(:local).is_empty()
  }
}

test "other parameters are ignored" {
  tab = open_game("/?from=chat")
  expect not tab.is_visible(complaint) and heading(tab) == "1. Top of the Heap"
  link = "/?rows=x-oo-ooo&basket=smml&throws=m32.60&title=T"
  for address in [link, "{link}&from=chat", "{link}#top"] {
    visit(tab, address)
    expect not tab.is_visible(complaint) and heading(tab) == "T" and shelf_shown(tab) == [("T", 0)]
    expect copy_link(tab) == link
  }
}

test "a title is shown as plain text, and its link opens the same display in another browser" {
  link = "/?rows=g-oo-ooo&basket=m&throws=m53.5&title=Fish%20%26%20%3Cb%3EChips"
  tab = open_game(link)
  copied = copy_link(tab, "Copy link to Fish & <b>Chips")
  expect copied == link
  for opened in [tab, open_game(copied, browser: "friend")] {
    expect heading(opened) == "Fish & <b>Chips" and shelf_shown(opened) == [("Fish & <b>Chips", 0)]
    expect score(opened) == ["5 of 6", "2 of 3", "0 on show", "0 (par 1)"]
  }
}

test "the hints mend a link's six rows, and in a window 820 wide the card covers no tomato" {
  set_time_limit(2m)
  tab = open_game(big_link)
  tab.resize(820, 1100)
  expect score(tab) == ["18 of 21", "3 of 6", "3 on show", "0 (par 4)"]
  for _ in 0..4 { throw_as_hinted(tab) }
  wait(1s)
  expect card(tab) == ["A perfect swap!", "21 sound tomatoes and 6 complete rows, in 4 throws."]
  expect shelf_shown(tab) == [("Big", 3)]
  expect not tab.bounding_box(css(".result")).overlaps(room_for_fruit(tab, 6))
}

test "the largest link opens, fits a phone, and is copied as it came" {
  set_time_limit(2m)
  title = "🍅".repeat(30)
  link =
    big_link.replace("throws=", "throws=m105.100-l105.100-").replace("Big", title.percent_encode())
  tab = open_game(link)
  tab.resize(360, 700)
  expect heading(tab) == title and throws_shown(tab) == "0 (par 6)"
  expect not tab.overflows_horizontally(css("html"))
  expect copy_link(tab) == link
}

test "a refused link leaves a display that's shelved as it was" {
  tab = open_game(soft_spot_link)
  visit(tab, soft_spot_link.replace("l18.35-", ""))
  expect tab.is_visible(complaint) and heading(tab) == "1. Top of the Heap"
  expect copy_link(tab, "Copy link to Soft Spot") == soft_spot_link
}

fn has_resumed(tab: BrowserTab) -> Bool {
  heading(tab) == "1. Top of the Heap" and tab.address() == "/" and not tab.is_visible(complaint)
}

test "Back doesn't shelve a display that was removed, but opening its link afresh does" {
  set_time_limit(2m)
  (tab, other) = (open_game(heap_link), open_game())
  visit(tab, soft_spot_link)
  (remover, title) = (each(tab, other), each("Heap", "Tower"))
  rename(remover, "Heap", title)
  remove(remover, title)
  tab.back()
  wait(100ms)
  expect shelf_shown(tab) == [("Soft Spot", 0)] and has_resumed(tab)

  visit(tab, heap_link)
  expect shelf_shown(tab) == [("Soft Spot", 0), ("Heap", 0)]
  reload(tab)
  expect shelf_shown(tab) == [("Soft Spot", 0), ("Heap", 0)] and heading(tab) == "Heap"
}

test "a restored tab that has forgotten its links doesn't shelve a removed display, by any title" {
  set_time_limit(2m)
  (tab, other) = (open_game(heap_link), open_game())
  titles = ["Heap", "Tower", "Spire"]
  missed_from = each(0..3)
  for at, title in titles {
    if at == missed_from {
      tab.store(:tab, "links", none)
      visit(tab, "/icon.svg")
    }

    if titles.get(at + 1) is some(next) { rename(other, title, next) } else { remove(other, title) }
  }

  tab.back()
  wait(100ms)
  expect shelf_shown(other).is_empty() and has_resumed(tab)
}

test "Back opens a display that was removed and kept again, and doesn't shorten its par" {
  set_time_limit(2m)
  tab = open_game(heap_link)
  throw_each(tab, [(:medium, 32, 60)])
  expect shelf_shown(tab) == [("Heap", 3)]
  visit(tab, soft_spot_link)
  tab.click("Edit a copy of Heap")
  remove(tab, "Heap")
  tab.click("Try it")
  throw_each(tab, [(:small, 5, 5), (:medium, 32, 60)])
  tab.click("Keep it")
  wait(100ms)
  expect shelf_shown(tab) == [("Soft Spot", 0), ("Heap", 0)] and throws_shown(tab) == "0 (par 2)"

  tab.back()
  wait(100ms)
  expect tab.address() == heap_link and heading(tab) == "Heap" and throws_shown(tab) == "0 (par 2)"
  expect shelf_shown(tab) == [("Soft Spot", 0), ("Heap", 0)]
}

test "a reload still opens a link that couldn't be saved, and still refuses a bad one" {
  tab = open_game()
  tab.set_storage_full(true)
  visit(tab, heap_link)
  reload(tab)
  expect heading(tab) == "Heap" and tab.address() == heap_link
  visit(tab, heap_link.replace("m32.60", "m5.5"))
  reload(tab)
  expect tab.is_visible(complaint)
}

type Word = ash | elm | oak
type Step = open(Word) | rename(from: Word, to: Word) | remove(Word)

// Each load takes half a second, so the test draws from a few seeds, and has no parameters.
fn draw_steps(seed: Int) -> List<Step> {
  var rng = random.new(seed), steps = List<Step>()
  for _ in 0..8 {
    (word, other) = (Word.all[rng.below(3)], Word.all[rng.below(3)])
    steps.push(match rng.below(4) {
      0 => :open(word)
      1 => :remove(word)
      else => :rename(word, other)
    })
  }

  steps
}

test "whatever has happened to a display, no reload, Back or Forward changes the shelf" {
  set_time_limit(3m)
  seed = each(0..4)
  is_forgetful = seed % 2 == 1
  (tab, other) = (open_game(), open_game())
  var titles = List<Word>(), pages = 0
  for step in [Step.open(:ash), :open(:elm), :remove(:ash)] + draw_steps(seed) {
    match step {
      :open(word) => {
        visit(tab, heap_link.replace("Heap", word.name))
        if is_forgetful { tab.store(:tab, "links", none) }
        visit(tab, "/icon.svg")
        pages += 2
        if not titles.has(word) { titles.push(word) }
      }
      :rename(from, to) => if titles.find(from) is some(at) and not titles.has(to) {
        rename(other, from.name, to.name)
        titles[at] = to
      }
      :remove(word) => if titles.has(word) {
        remove(other, word.name)
        titles.retain(it => it != word)
      }
    }
  }

  for move in 0..2 * pages {
    if move < pages { tab.back() } else { tab.forward() }
    wait(100ms)
    if move % 4 == 0 { reload(tab) }
    expect shelf_shown(other) == titles.map(word => (Text(word.name), 0))
  }
}
