// Looking at the tomatoes one by one: a tag for the one that's pointed at, and a roll call of all.
import fields
import icons { Icon }
import extra/data_table
import widgets/dialog
import ./camera { Camera }
import ./game
import ./pile { Pile }
import ./remarks { newtons }
import ./vector { Vector }

var pointer: Vector? = none

pub fn point_at(point: Vector?) { @pointer = point }

// The tag is put away while anything moves, so that it never hides the action.
pub view Tag() {
  live pile = game.round.pile
  live pointed_at = if @pile.is_settled() and @pointer is some(point) {
    @pile.tomato_at(point)
  } else {
    none
  }

  id = @pointed_at else return
  (tomato, body) = (@pile.tomatoes[id], @pile.bodies[id])
  spot = Camera(@pile.stand).percent_of(body.position + Vector { y: body.girth.radius })

  <div class="tag" style.left="{spot.x}%" style.top="{spot.y}%">
    <b>{tomato.name()}</b>
    <span>
      if tomato.is_bruised() { "Bruised for good" } else { "Can take {tomato.identity.firmness} N" }
    </span>
    <span>"Carrying {@pile.load_on(id).to_fixed(1)} N"</span>
  </div>
}

data Entry {
  name: Text,
  size: Text,
  place: Text,
  firmness: Int,
  hardest_knock: Int,
  condition: Text,
  load: F64,
}

Entry is fields.Fields

fn entry_for(pile: Pile, id: Int) -> Entry {
  tomato = pile.tomatoes[id]
  Entry {
    name: tomato.name(),
    size: tomato.identity.girth.label,
    place: whereabouts_of(pile, id),
    firmness: tomato.identity.firmness,
    hardest_knock: newtons(tomato.hardest_knock),
    condition: if tomato.identity.came_bruised {
      "Came bruised"
    } else if tomato.is_bruised() {
      "Bruised"
    } else {
      "Sound"
    },
    load: pile.load_on(id),
  }
}

fn whereabouts_of(pile: Pile, id: Int) -> Text {
  if pile.place_of(id) is some(place) { return place.label() }
  match pile.bodies[id].whereabouts {
    :in_basket => "In the basket"
    :in_play => "Loose"
    :gone => "Gone for sauce"
  }
}

pub view RollCallButton() {
  var is_open = false

  <button disabled={not game.round.pile.is_settled()} on.click={@is_open = true}>
    <Icon name={icons.clipboard_list}/>"Roll call"
  </button>
  if @is_open {
    <RollCall pile={game.round.pile} on.close={@is_open = false}/>
  }
}

view RollCall(pile: Pile, on.close) {
  live entries = List.filled_by(pile.tomatoes.size, id => entry_for(pile, id))
  live columns = [
    data_table.column("name", "Name", width: 90),
    data_table.column("size", "Size", width: 90),
    data_table.column("place", "Where"),
    data_table.column("firmness", "Firmness (N)", numeric: true),
    data_table.column("hardest_knock", "Hardest knock (N)", width: 170, numeric: true),
    data_table.column("condition", "Condition", width: 150),
    data_table.column("load", "Carrying (N)", numeric: true),
  ]
  live table = data_table.table(@entries, entry => entry.name, @columns, is_paged: false)

  <dialog.Dialog class="roll-call" aria-label="Roll call" on.close={on.close()}>
    <h2>"Roll call"</h2>
    <p class="muted">"Rows count from the bottom, and places from the left."</p>
    <data_table.Table table={@table} label="Tomatoes" style.max-height="60dvh">
      view cell(entry, field) {
        if field == "load" {
          "{entry.load.to_fixed(1)}"
        } else {
          "{@table.cell_text(entry, field)}"
        }
      }
    </data_table.Table>
    <footer><button on.click={on.close()}>"Close"</button></footer>
  </dialog.Dialog>
}
