// A level is a display to mend, and a basket to mend it from.
import ./aim { Aim }
import ./filling { Rows }
import ./pile { Pile, Stock }
import ./stand { Place, Stand }
import ./tomato { Girth, Identity }

// `solution` is a way to mend the display, and its length is the level's par.
pub data Level {
  title: Text,
  advice: Text,
  rows: Rows,
  basket: List<Girth>,
  solution: List<Aim>,
}

pub fn Level.par(self) -> Int { @solution.size }

pub fn Level.stand(self) -> Stand { Stand { rows: @rows.size } }

// The display as the player finds it, already at rest.
pub fn Level.set_out(self) -> Pile {
  claim result.is_settled() and result.basket_size() == @basket.size

  var pile = @stack()
  pile.settle()
  pile
}

// Each tomato at the center of its place, before any has moved.
pub fn Level.stack(self) -> Pile {
  stand = @stand()
  var stock = List<Stock>()
  for place in stand.places() {
    filling = @rows[@rows.size - 1 - place.row][place.column]
    if filling == :gap { continue }
    (name, firmness) = (@name(stock.size), filling.firmness)
    identity = Identity { name, girth: :medium, firmness, came_bruised: filling == :bruised }
    stock.push(Stock { identity, place })
  }

  for girth in @basket {
    identity = Identity { name: @name(stock.size), girth, firmness: fresh_firmness(girth) }
    stock.push(Stock { identity, place: none })
  }

  Pile(stand, stock)
}

// The bigger a fresh tomato is, the riper it is.
pub table fresh_firmness(girth: Girth) -> Size {
  :small  => 260
  :medium => 240
  :large  => 220
}

const names = """
  Ada Basil Clem Dot Enzo Flo Gus Hattie Ivo June Kit Lola Milo Nell Otto Pip Quinn Rosa Sal Tess
  Ugo Vera Walt Xena Yuri Zita Alf Bea Cosmo Dina Ezra Fern Gino Hugo Iris Jem Kiki Leo Mabel Ned
  """.words()
  .map(word => Text(word))

// Each level starts at a different point in the list, so that it has a different cast.
fn Level.name(self, id: Int) -> Text { names[(@title.size * 7 + id) % names.size] }
