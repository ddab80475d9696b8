import ./filling { write_rows }
import ./stand { Place }

fn objection(title: Str, rows: Str, basket: List<Girth>) -> Text {
  filled = Basket.holding(basket) else panic("it holds one to six")
  Display { title, rows: rows_of(rows), basket: filled }.flaw()?.message() else "None"
}

test objection {
  "", "o-gx-ooo", [:medium]                     => "Give it a title."
  " \t\u{a0}", "x-oo-ooo", [:medium]            => "Give it a title."
  "T", "o-oo-ooo", [:medium]                    => "There's nothing to mend."
  "T", "f-sv-ooo", [:medium]                    => "There's nothing to mend."
  "T", "o-gx-ooo", [:medium]                    => "Every tomato needs two beneath it."
  "T", "x-og-ooo", [:medium]                    => "Every tomato needs two beneath it."
  "T", "g-go-oog", [:medium]                    => "Every tomato needs two beneath it."
  "T", "g-vx-ooo", [:medium]                    => "The basket needs at least 2."
  "T", "g-gg-ggg-xxxx", [:medium]               => "The basket needs at least 10."
  "T", "g-vx-ooo", [:small, :large]             => "None"
  "T", "o-xx-ooo", [:small, :large]             => "None"
  "T", "g-gg-ogo", List.filled(4, Girth.medium) => "None"
}

test "rows come and go at the bottom, from three to six" {
  var display = Display { ..first_draft, rows: rows_of("g-vx-fos") }
  for _ in 0..4 { display.add_row() }
  expect write_rows(display.rows) == "g-vx-fos-oooo-ooooo-oooooo"
  for _ in 0..4 { display.remove_row() }
  expect write_rows(display.rows) == "g-vx-fos"
}

test "the basket holds one to six, in no order" {
  one = first_draft.basket
  expect one.with_one_fewer(:medium) is none
  two = one.with_one_more(:small) else panic("there's room")
  expect two == Basket.holding([:medium, :small]) and two.girths() == [:small, :medium]
  expect two.with_one_fewer(:large) is none and two.with_one_fewer(:small) == one
  expect Basket { small: 2, medium: 1, large: 3 }.with_one_more(:small) is none
}

test "a title is cut at 30 characters, not counting the spaces at its ends" {
  letter = each("a", "é", "🍅")
  full = letter.repeat(30)
  expect fit_title("  {full}  ") == "  {full}  "
  expect fit_title("  {full}{letter}") == full
  expect Display { ..first_draft, title: "  {full}  " }.trimmed().title == full
}

test "anything that's typed makes a title" (start: Text, middle: Text, end: Text) {
  title = fit_title("{start}{middle.repeat(9)} {end}")
  expect Display { ..first_draft, title }.trimmed().title.char_count() <= 30
}

// Every way to leave gaps in a pyramid so that each tomato has two beneath it. The fruit is all
// very soft, since that's the first that its own weight would bruise.
fn shapes(row_count: Int) -> List<List<List<Filling>>> {
  if row_count == 0 { return [[]] }
  var found = List<List<List<Filling>>>()
  for top in shapes(row_count - 1) {
    for bits in 0..1 << row_count {
      row = List.filled_by(row_count, at => if (bits >> at) & 1 == 1 {
        Filling.very_soft
      } else {
        :gap
      })

      var is_firm = true
      for at, above in top.last() else [] {
        if above != :gap and (bits >> at) & 3 != 3 { is_firm = false }
      }

      if is_firm { found.push(top + [row]) }
    }
  }

  found
}

// Reads the rows back from the tomatoes that are at rest in each place.
fn rows_set_out(display: Display) -> List<List<Filling>> {
  pile = display.level("", []).set_out()
  var rows = display.rows.map(row => row.map(_ => Filling.gap))
  for id in pile.in_play() {
    Place { row, column } = pile.place_of(id) else panic("it has left its place")
    tomato = pile.tomatoes[id]
    rows[rows.size - 1 - row][column] = match (tomato.is_bruised(), tomato.identity.firmness) {
      (true, 110) => :bruised
      (false, 260) => :firm
      (false, 180) => :ordinary
      (false, 110) => :soft
      (false, 70) => :very_soft
      else => panic("no such fruit is set out")
    }
  }

  rows
}

test "every shape that can be built stands just as it was built" {
  set_time_limit(3m)
  (row_count, shape_count) = each((3, 14), (4, 42), (5, 132), (6, 429))
  expect shapes(row_count).size == shape_count
  for rows in shapes(row_count) { expect rows_set_out(Display { ..first_draft, rows }) == rows }
}

test "any fruit is set out in the place that it was given" (fillings: [Filling; 20]) {
  var display = Display { ..first_draft, rows: rows_of("g-oo-ooo-oooo-ooooo-oooooo") }
  for row in 1..6 {
    for column in 0..=row {
      filling = fillings[row * (row + 1) / 2 + column - 1]
      if filling != :gap { display.rows[row][column] = filling }
    }
  }

  expect rows_set_out(display) == display.rows
}
