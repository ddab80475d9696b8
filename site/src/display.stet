// A display that a player has built, and the rules for building one.
import json { Json }
import unicode
import ./aim { Aim }
import ./filling { Filling, Rows, rows_of }
import ./level { Level }
import ./tomato { Girth }

pub const longest_title = 30

// A draft's title keeps the spaces at its ends, so that the next word can be typed.
pub type Title = Text where unicode.trim(it).char_count() <= longest_title

// It only has counts, since the order of a basket makes no difference.
pub data Basket { small: Size, medium: Size, large: Size } where 1 <= small + medium + large <= 6
pub Basket is Json

pub data Display { title: Title, rows: Rows, basket: Basket }
pub Display is Json

pub const first_draft = Display {
  title: "",
  rows: rows_of("o-oo-ooo"),
  basket: Basket { small: 0, medium: 1, large: 0 },
}

pub fn Basket.holding(girths: [Girth]) -> Basket? {
  claim (result is not none) == (1 <= girths.size <= 6)
  claim if result is some(basket) {
    every girth: Girth { basket.count(girth) == girths.count(it => it == girth) }
  }

  if not (1 <= girths.size <= 6) { return none }
  Basket {
    small: girths.count(it => it == :small),
    medium: girths.count(it => it == :medium),
    large: girths.count(it => it == :large),
  }
}

pub fn Basket.size(self) -> Int { @small + @medium + @large }

pub fn Basket.count(self, girth: Girth) -> Size {
  match girth {
    :small => @small
    :medium => @medium
    :large => @large
  }
}

// They always come smallest first, so that a throw plays out the same way for everyone.
pub fn Basket.girths(self) -> List<Girth> {
  claim result.size == @size()
  claim every girth: Girth { result.count(it => it == girth) == @count(girth) }

  List.filled(@small, Girth.small)
    + List.filled(@medium, Girth.medium)
    + List.filled(@large, Girth.large)
}

// There's none if the basket is full.
pub fn Basket.with_one_more(self, girth: Girth) -> Basket? { Basket.holding(@girths() + [girth]) }

// There's none if it has no such tomato, or would be left empty.
pub fn Basket.with_one_fewer(self, girth: Girth) -> Basket? {
  var girths = @girths()
  _ = girths.remove(try girths.find(girth))
  Basket.holding(girths)
}

// What was typed, cut off where it gets too long.
pub fn fit_title(typed: Str) -> Title {
  Title.of(typed) else unicode.trim(typed).first_chars(longest_title)
}

pub fn Display.can_add_row(self) -> Bool { @rows.size < 6 }
pub fn Display.can_remove_row(self) -> Bool { @rows.size > 3 }

pub fn Display.add_row(edit self) {
  claim @title == old @title and @basket == old @basket
  claim @rows.size == min(old @rows.size + 1, 6) and @rows[..old @rows.size] == old @rows
  claim every row in @rows[old @rows.size..] { row.all(it => it == :ordinary) }

  if @can_add_row() {
    @rows = @rows + [List.filled(@rows.size + 1, Filling.ordinary)]
  }
}

pub fn Display.remove_row(edit self) {
  claim @title == old @title and @basket == old @basket
  claim @rows == (old @rows)[..max(old @rows.size - 1, 3)]

  if @can_remove_row() { @rows = copy @rows[..@rows.size - 1] }
}

// Rows count from the top here. Another tab may just have taken this one away.
pub fn Display.fill(edit self, row: Size, column: Size, filling: Filling) {
  require column <= row

  claim @title == old @title and @basket == old @basket and @rows.size == old @rows.size
  claim every down, places in @rows {
    every across, now in places {
      now == if (down, across) == (row, column) { filling } else { (old @rows)[down][across] }
    }
  }

  if row < @rows.size { @rows[row][column] = filling }
}

// Why a display can't be tried.
pub type Flaw = untitled | unsupported | nothing_to_mend | basket_needs(Int)

pub fn Flaw.message(self) -> Text {
  match self {
    :untitled => "Give it a title."
    :unsupported => "Every tomato needs two beneath it."
    :nothing_to_mend => "There's nothing to mend."
    :basket_needs(count) => "The basket needs at least {count}."
  }
}

pub fn Display.flaw(self) -> Flaw? {
  spec is_titled = not unicode.trim(@title).is_empty()
  spec stands = every row in 1..@rows.size {
    every column in 0..row {
      @rows[row - 1][column] == :gap
        or (@rows[row][column] != :gap and @rows[row][column + 1] != :gap)
    }
  }

  spec faults = @rows.sum(row => row.count(it => it == :bruised or it == :gap))
  claim (result == :untitled) == not is_titled
  claim (result == :unsupported) == (is_titled and not stands)
  claim (result == :nothing_to_mend) == (is_titled and stands and faults == 0)
  claim if result is some(:basket_needs(count)) { count == faults }
  claim (result is none)
    == (is_titled and stands and 1 <= faults <= @basket.small + @basket.medium + @basket.large)

  if unicode.trim(@title).is_empty() { return :untitled }
  for row in 1..@rows.size {
    for column in 0..row {
      is_over_gap = @rows[row][column] == :gap or @rows[row][column + 1] == :gap
      if is_over_gap and @rows[row - 1][column] != :gap { return :unsupported }
    }
  }

  to_mend = @rows.sum(row => row.count(it => it is :bruised | :gap))
  if to_mend == 0 { return :nothing_to_mend }
  if @basket.size() < to_mend { :basket_needs(to_mend) } else { none }
}

// The display as it's tried and shelved, with no spaces at the ends of its title.
pub fn Display.trimmed(self) -> Display { Display { ..self, title: unicode.trim(@title) } }

pub fn Display.level(self, advice: Str, solution: [Aim]) -> Level {
  claim result.title == @title and result.rows == @rows and result.basket == @basket.girths()
  claim result.solution == solution

  Level { title: @title, advice, rows: @rows, basket: @basket.girths(), solution }
}
