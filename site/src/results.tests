import test_tabs { css, wait }
import ./helpers {
  aim_shown, card, heading, heap_link, open_game, reload, room_for_fruit, score, stars_in, throw,
  throw_as_hinted, throw_each, throws_shown, wait_for_verdict,
}
import ./tomato { Girth }

with test_tabs

test "the hints mend every display in turn, in the browser's own arithmetic" {
  set_time_limit(3m)
  tab = open_game()
  for index, level in levels {
    expect heading(tab) == "{index + 1}. {level.title}"
    for _ in level.solution { throw_as_hinted(tab) }
    expect stars_in(tab, ".result") == 3
    if index + 1 < levels.size { tab.click("Next display") }
  }

  expect tab.is_visible("21 sound tomatoes and 6 complete rows, in 4 throws.")
  expect tab.is_visible("That was the last display. You have 36 of 36 stars.")
}

test "the last display's card adds up the stars, and play then resumes at the first" {
  set_time_limit(2m)
  tab = open_game()
  best = levels[..11].map(level => "\"{level.title}\":2").join(",")
  tab.store(:local, "progress", "\{\"best\":\{{best}}}")
  reload(tab)
  expect heading(tab) == "12. The Harvest Show"
  for _ in 0..4 { throw_as_hinted(tab) }
  expect card(tab).last() == "That was the last display. You have 25 of 36 stars."
  reload(tab)
  expect heading(tab) == "1. Top of the Heap"
}

test "the best result is kept through a worse one and a reload" {
  tab = open_game()
  throw(tab, 32, 60)
  tab.click("Start again")
  tab.click("Small, 1 left")
  throw(tab, 53, 100)
  tab.click("Medium, 2 left")
  throw(tab, 32, 60)
  expect stars_in(tab, ".result") == 2 and tab.is_visible("Do it in 1 for the third star.")
  reload(tab)
  expect stars_in(tab, ".levels button:first-child") == 3 and stars_in(tab, ".levels") == 3
  expect heading(tab) == "2. The Far End"
}

test "two tabs keep each other's stars" {
  (first, second) = (open_game(), open_game())
  second.click("Display 2: The Far End")
  for tab in [first, second] {
    tab.click("Hint")
    tab.click("Throw")
  }

  for tab in [first, second] { wait_for_verdict(tab) }
  wait(100ms)
  expect stars_in(first, ".levels") == 6 and stars_in(second, ".levels") == 6
}

test "an empty basket ends the round" {
  tab = open_game()
  for _ in 0..4 { throw(tab, 0, 1) }
  expect tab.is_visible("5 sound tomatoes and 2 complete rows, in 4 throws.")
  expect tab.is_visible("The basket is empty.") and stars_in(tab, ".result") == 0
  tab.click("Try again")
  expect tab.count(css(".result")) == 0 and tab.is_enabled("Throw")
}

test "a display that's better but not mended earns one star, and is where play resumes" {
  tab = open_game()
  tab.store(:local, "progress", `{"best":{"Top of the Heap":2,"The Far End":3}}`)
  reload(tab)
  throw_as_hinted(tab)
  for _ in 0..3 { throw(tab, 0, 1) }
  expect tab.is_visible("Better than it was") and stars_in(tab, ".result") == 1
  expect tab.is_visible("9 sound tomatoes and 3 complete rows, in 4 throws.")
  reload(tab)
  expect stars_in(tab, ".levels") == 6
  expect heading(tab) == "3. Mind the Gap"
}

// On display 3, these complete one more row, and leave one more tomato bruised.
const bruising_round: List<(Girth, Int, Int)> = [
  (:large, 32, 50), (:small, 37, 18), (:medium, 32, 100), (:medium, 44, 26),
]

test "one more row earns no star if more fruit is bruised, and the card says why" {
  tab = open_game()
  tab.click("Display 3: Mind the Gap")
  expect score(tab) == ["8 of 10", "2 of 4", "1 on show", "0 (par 2)"]
  throw_each(tab, bruising_round)
  expect score(tab) == ["8 of 10", "3 of 4", "2 on show", "4 (par 2)"]
  expect card(tab) == [
    "What a mess",
    "8 sound tomatoes and 3 complete rows, in 4 throws.",
    "More bruised fruit than you found: 2, up from 1.",
    "The basket is empty.",
  ]
  expect stars_in(tab, ".result") == 0 and stars_in(tab, ".levels") == 0
}

test "the card tells of more bruised fruit even if there was no star to lose" {
  tab = open_game()
  tab.click("Display 3: Mind the Gap")
  throw_each(tab, [(:large, 37, 1), (:small, 21, 100), (:medium, 49, 100), (:medium, 71, 49)])
  expect card(tab) == [
    "What a mess",
    "6 sound tomatoes and 1 complete row, in 4 throws.",
    "More bruised fruit than you found: 2, up from 1.",
    "The basket is empty.",
  ]
  expect stars_in(tab, ".result") == 0

  tab.click("Display 7: Two of a Kind")
  throw_each(tab, [(:large, 16, 100), (:medium, 17, 100), (:small, 0, 1), (:small, 0, 1)])
  expect tab.is_visible("More bruised fruit than you found: 4, up from 2.")
}

test "the tallest card leaves the grocer's remark in view, with the smallest pictures" {
  tab = open_game()
  tab.click("Display 3: Mind the Gap")
  throw_each(tab, bruising_round)

  // This is the smallest picture that the card goes over.
  tab.resize(1028, 700)
  wait(1s)
  box = tab.bounding_box(css(".result"))
  expect box.y >= tab.bounding_box(css("canvas")).y
  expect box.y + box.height <= tab.bounding_box(css(".remark")).y

  tab.resize(801, 600)
  wait(100ms)
  remark = tab.bounding_box(css(".remark"))
  expect tab.bounding_box(css(".result")).y >= remark.y + remark.height
}

test "the card covers no tomato of the widest display, in a window of any size" {
  set_time_limit(2m)
  tab = open_game()
  tab.click("Display 12: The Harvest Show")
  for _ in 0..4 { throw_as_hinted(tab) }
  wait(1s)
  for width in [360, 800, 801, 820, 900, 1027, 1028, 1280, 1920] {
    for height in [500, 1100] {
      tab.resize(width, height)
      wait(100ms)
      expect not tab.bounding_box(css(".result")).overlaps(room_for_fruit(tab, 6))
    }
  }
}

test "the card says nothing of bruised fruit if there's as much as at the start, or less" {
  tab = open_game()
  tab.click("Display 7: Two of a Kind")
  throw_each(tab, [(:small, 39, 100), (:medium, 46, 20), (:small, 46, 100), (:large, 70, 26)])
  expect score(tab)[2] == "2 on show" and stars_in(tab, ".result") == 1
  expect card(tab) == [
    "Better than it was",
    "8 sound tomatoes and 3 complete rows, in 4 throws.",
    "The basket is empty.",
  ]

  tab.click("Try again")
  throw_each(tab, [(:large, 23, 13), (:medium, 45, 16), (:small, 41, 45), (:small, 57, 100)])
  expect score(tab)[2] == "1 on show" and stars_in(tab, ".result") == 0
  expect card(tab)
    == ["What a mess", "8 sound tomatoes and 2 complete rows, in 4 throws.", "The basket is empty."]
}

test "a mended display's card says nothing of fruit that was bruised along the way" {
  tab = open_game()
  throw_each(tab, [(:small, 17, 100)])
  expect score(tab)[2] == "2 on show" and card(tab).is_empty()
  throw_each(tab, [(:medium, 19, 100), (:large, 32, 19)])
  expect card(tab) == [
    "Good as new",
    "6 sound tomatoes and 3 complete rows, in 3 throws.",
    "Do it in 1 for the third star.",
  ]
  expect stars_in(tab, ".result") == 2
}

test "a saved star outlasts a round that ends with more bruised fruit, and a reload" {
  tab = open_game()
  tab.click("Display 3: Mind the Gap")
  throw_each(tab, [(:large, 62, 26), (:medium, 61, 20), (:small, 51, 100), (:medium, 57, 100)])
  expect card(tab) == [
    "Better than it was",
    "9 sound tomatoes and 3 complete rows, in 4 throws.",
    "The basket is empty.",
  ]
  expect stars_in(tab, ".result") == 1

  tab.click("Try again")
  throw_each(tab, bruising_round)
  expect tab.is_visible("What a mess") and stars_in(tab, ".result") == 0
  expect stars_in(tab, ".levels button:nth-child(3)") == 1
  reload(tab)
  expect stars_in(tab, ".levels button:nth-child(3)") == 1
}

test "a shorter solution than the grocer's earns three stars" {
  tab = open_game()
  tab.click("Display 5: Along the Counter")
  throw_each(tab, [(:medium, 5, 82)])
  expect card(tab) == ["A perfect swap!", "6 sound tomatoes and 3 complete rows, in 1 throw."]
  expect stars_in(tab, ".result") == 3 and throws_shown(tab) == "1 (par 2)"
}

test "a round doesn't outlast a reload" {
  tab = open_game()
  throw(tab, 17, 100)
  expect score(tab) == ["3 of 6", "1 of 3", "3 on show", "1 (par 1)"]
  reload(tab)
  expect score(tab) == ["5 of 6", "2 of 3", "1 on show", "0 (par 1)"]
}

test "a hint after a throw of one's own says that it starts again, and does" {
  tab = open_game()
  throw(tab, 17, 100)
  tab.click("Retry with hint")
  expect score(tab) == ["5 of 6", "2 of 3", "1 on show", "0 (par 1)"]
  expect aim_shown(tab) == ["32", "60"]
}

test "leaving a level in the middle of a throw earns nothing, and the aim stays in reach" {
  tab = open_game()
  tab.click("Display 10: Saturday Rush")
  tab.click("Hint")
  tab.click("Throw")
  wait(500ms)
  tab.click("Display 1: Top of the Heap")
  wait(5s)
  expect stars_in(tab, ".levels") == 0 and aim_shown(tab) == ["53", "60"]
  expect score(tab) == ["5 of 6", "2 of 3", "1 on show", "0 (par 1)"]
}

test "saved progress that can't be read is ignored" {
  tab = open_game()
  tab.store(:local, "progress", `{"best":{"Top of the Heap":7}}`)
  reload(tab)
  expect stars_in(tab, ".levels") == 0 and tab.is_enabled("Throw")
}

test "an earned star is solid and an unearned one is an outline, wherever they're shown" {
  set_time_limit(2m)
  tab = open_game(heap_link)
  throw_each(tab, [(:small, 5, 5), (:medium, 32, 60)])
  expect tab.texts(css(".result .stars, .shelf .stars")) == ["★★☆", "★★☆"]
  tab.click("Display 2: The Far End")
  for _ in 0..4 { throw(tab, 5, 5) }
  expect card(tab)[0] == "What a mess"
  expect tab.texts(css(".result .stars, .levels .stars")) == List.filled(13, "☆☆☆")
}
