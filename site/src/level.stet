// A level is a display to mend, and a basket to mend it from.
import ./aim { Aim }
import ./filling { Filling, Rows }
import ./pile { Pile, Stock }
import ./stand { Place, Stand }
import ./tomato { Girth, Identity }

// `solution` is a way to mend the display, and its length is the level's par.
pub data Level { title: Text, advice: Text, rows: Rows, basket: List<Girth>, solution: List<Aim> }

pub fn Level.par(self) -> Int { @solution.size }

pub fn Level.stand(self) -> Stand { Stand { rows: @rows.size } }

// The display as the player finds it, already at rest.
pub fn Level.set_out(self) -> Pile {
  claim result.is_settled() and result.basket_size() == @basket.size

  var pile = @stack()
  pile.settle()
  pile
}

// Each tomato at the center of its place, before any has moved.
pub fn Level.stack(self) -> Pile {
  claim result.basket_size() == @basket.size

  // Each place has the fruit that it was given, and there's no other on the tray.
  claim every place: Place {
    if @stand().has(place) and @filling_at(place) != :gap {
      any id in 0..result.bodies.size { @is_at(place, result, id) }
    }
  }

  claim every id, body in result.bodies {
    body.whereabouts == :in_basket
      or any place: Place { @stand().has(place) and @is_at(place, result, id) }
  }

  filled = @stand().places().filter(place => @filling_at(place) != :gap)
  on_tray = List.filled_by(filled.size, id => {
    filling = @filling_at(filled[id])
    (name, firmness) = (@name(id), filling.firmness)
    identity = Identity { name, girth: :medium, firmness, came_bruised: filling == :bruised }
    Stock { identity, place: filled[id] }
  })

  in_basket = List.filled_by(@basket.size, index => {
    (name, girth) = (@name(filled.size + index), @basket[index])
    Stock { identity: Identity { name, girth, firmness: fresh_firmness(girth) }, place: none }
  })

  prove on_tray.count(it => it.place is none) == 0
  Pile(@stand(), on_tray + in_basket)
}

spec fn Level.is_at(self, place: Place, pile: Pile, id: Int) -> Bool {
  (filling, body, tomato) = (@filling_at(place), pile.bodies[id], pile.tomatoes[id])
  filling != :gap
    and body.whereabouts == :in_play
    and identical(body.position, @stand().center_of(place))
    and tomato.identity.girth == :medium
    and tomato.identity.firmness == filling.firmness
    and tomato.is_bruised() == (filling == :bruised)
}

fn Level.filling_at(self, place: Place) -> Filling {
  @rows[@rows.size - 1 - place.row][place.column]
}

// The bigger a fresh tomato is, the riper it is.
pub table fresh_firmness(girth: Girth) -> Size {
  :small  => 260
  :medium => 240
  :large  => 220
}

const names = """
  Ada Basil Clem Dot Enzo Flo Gus Hattie Ivo June Kit Lola Milo Nell Otto Pip Quinn Rosa Sal Tess
  Ugo Vera Walt Xena Yuri Zita Alf Bea Cosmo Dina Ezra Fern Gino Hugo Iris Jem Kiki Leo Mabel Ned
  """.words()
  .map(word => Text(word))

// Each level starts at a different point in the list, so that it has a different cast.
fn Level.name(self, id: Int) -> Text { names[(@title.size * 7 + id) % names.size] }
