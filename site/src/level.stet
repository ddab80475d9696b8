// A level is a display to mend, and a basket to mend it from.
import ./aim { Aim }
import ./pile { Pile, Stock }
import ./stand { Place, RowCount, Stand }
import ./tomato { Girth, Identity }

// `rows` goes from the top down, with a letter for each place, as `firmness_of` reads them.
// `solution` is a way to mend the display, and its length is the level's par.
pub data Level {
  title: Text,
  advice: Text,
  rows: List<Text>,
  basket: List<Girth>,
  solution: List<Aim>,
}

pub fn Level.par(self) -> Int { @solution.size }

// The display as the player finds it, already at rest.
pub fn Level.set_out(self) -> Pile {
  claim result.is_settled() and result.basket_size() == @basket.size

  stand = Stand { rows: RowCount.of(@rows.size) else panic("a level has 1 to 6 rows") }
  var stock = List<Stock>()
  for place in stand.places() {
    letter = @rows[@rows.size - 1 - place.row].words().list()[place.column]
    if letter == "." { continue }
    (name, firmness) = (@name(stock.size), firmness_of(letter))
    identity = Identity { name, girth: :medium, firmness, came_bruised: letter == "x" }
    stock.push(Stock { identity, place })
  }

  for girth in @basket {
    identity = Identity { name: @name(stock.size), girth, firmness: fresh_firmness(girth) }
    stock.push(Stock { identity, place: none })
  }

  var pile = Pile(stand, stock)
  pile.settle()
  pile
}

// The letters stand for firm, ordinary, soft and very soft. An x is bruised, and a dot is a gap.
fn firmness_of(letter: Str) -> Size {
  match letter {
    "f" => 260
    "o" => 180
    "s" | "x" => 110
    "v" => 70
    else => panic("no tomato is written as {letter}")
  }
}

// The bigger a fresh tomato is, the riper it is.
pub table fresh_firmness(girth: Girth) -> Size {
  :small  => 260
  :medium => 240
  :large  => 220
}

const names = """
  Ada Basil Clem Dot Enzo Flo Gus Hattie Ivo June Kit Lola Milo Nell Otto Pip Quinn Rosa Sal Tess
  Ugo Vera Walt Xena Yuri Zita Alf Bea Cosmo Dina Ezra Fern Gino Hugo Iris Jem Kiki Leo Mabel Ned
  """.words()
  .map(word => Text(word))

// Each level starts at a different point in the list, so that it has a different cast.
fn Level.name(self, id: Int) -> Text { names[(@title.size * 7 + id) % names.size] }
