import test_tabs { BrowserTab, css }
import ./helpers { open_game, throw, throws_shown }
import ./levels { levels }

with test_tabs

fn tag_at(tab: BrowserTab, x: F64, y: F64) -> List<Text> {
  helpers.point_at(tab, 3, x, y)
  tab.texts(css(".tag > *"))
}

test "a tag says who a tomato is, what it can take and what it carries" {
  tab = open_game()
  expect tag_at(tab, 0.0, 4.5) == ["Ezra", "Bruised for good", "Carrying 0.0 N"]
  expect tag_at(tab, 1.0, 2.8) == ["Dina", "Can take 180 N", "Carrying 0.5 N"]

  // The bottom row carries three tomatoes. The top one's weight runs straight down the two sides,
  // so that comes to one each.
  for x in [-2.0, 0.0, 2.0] { expect tag_at(tab, x, 1.0)[2] == "Carrying 1.0 N" }
  expect tag_at(tab, 3.0, 7.0) == []
}

test "the roll call follows each tomato through a throw" {
  tab = open_game()
  throw(tab, 17, 100)
  tab.click("Roll call")
  expect column(tab, 1)
    == ["Zita", "Alf", "Bea", "Cosmo", "Dina", "Ezra", "Fern", "Gino", "Hugo", "Iris"]

  // Gino drove the middle row along by one place, which pushed Dina off its far end.
  expect column(tab, 3)[3..8]
    == ["Row 2, place 2", "Gone for sauce", "Row 3, place 1", "In the basket", "Row 2, place 1"]
  expect column(tab, 4)[3..8] == ["180", "180", "110", "260", "240"]
  expect column(tab, 5)[6..8] == ["0", "256"]
  expect column(tab, 6)[3..8] == ["Bruised", "Sound", "Came bruised", "Sound", "Bruised"]
  tab.press("t")
  tab.click("Close")
  expect throws_shown(tab) == "1 (par 1)"
}

test "a player with only a keyboard can find out what each tomato carries" {
  tab = open_game()
  tab.press_in("Roll call", "enter")
  heading = tab.texts(css("thead th")).find("Carrying (N)") else panic("there's no such column")
  expect column(tab, heading + 1)
    == ["1.0", "1.0", "1.0", "0.5", "0.5", "0.0", "0.0", "0.0", "0.0", "0.0"]
}

// A tag takes a pointer, so the roll call is the keyboard's only way to the same facts.
test "every figure on a tomato's tag is in its line of the roll call" {
  index = each(0, 2, 8, 11)
  (tab, pile) = (open_game(), levels[index].set_out())
  tab.resize(1280, 2400)
  tab.click("Display {index + 1}: {levels[index].title}")
  tab.press_in("Roll call", "enter")
  lines = List.filled_by(pile.tomatoes.size, id => {
    tab.texts(css("tbody tr[aria-rowindex=\"{id + 2}\"] > *"))
  })

  tab.press("escape")
  for id in pile.in_play() {
    center = pile.bodies[id].position
    helpers.point_at(tab, pile.stand.rows, center.x, center.y)
    tag = tab.texts(css(".tag > *"))
    expect tag[0] == lines[id][0]
    for word in tag.join(" ").words() {
      if word.to_float() is not none { expect lines[id].has(word) }
    }
  }
}

fn column(tab: BrowserTab, number: Int) -> List<Text> {
  tab.texts(css("tbody tr[aria-rowindex] > :nth-child({number})"))
}
