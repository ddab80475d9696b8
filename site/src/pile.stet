// Every tomato in a round, whether it's in the basket, on display or gone. All of the game's rules
// are kept here, since no other file can change a Pile.
import ./aim { Aim }
import ./judge { Exhibit, Verdict, judge }
import ./physics { Body, Contact, steps_per_second }
import ./stand { Place, Stand }
import ./tomato { Girth, Identity, Tomato }
import ./vector { Vector }

// The pile has settled once nothing has moved faster than this, for this many steps. The speed is
// tiny because a tomato that's balanced on another can creep for seconds before it topples.
const still_speed = 0.000001
const settling_steps = 250

// A stray that's lying on the counter is picked up when it's slower than this.
const stray_speed = 3.0
const crate_depth = -4.5

// A tomato's id is its position in `tomatoes`, and in `bodies`.
pub type Pile {
  pub readonly stand: Stand,
  pub readonly tomatoes: List<Tomato>,
  pub readonly bodies: List<Body>,
  pub readonly contacts: List<Contact>,
  // How many steps in a row have passed with nothing moving.
  still_steps: Int,
}
  claim @bodies.size == @tomatoes.size
  claim every id, body in @bodies { body.girth == @tomatoes[id].identity.girth }
  claim 0 <= @still_steps <= settling_steps
  claim @still_steps == 0 or @is_all_but_still()
  claim every method { @follows(old self) }

// What holds however much happens in between. Every tomato keeps its identity, a bruise never
// heals, and nothing goes back to the basket or comes back once it's gone.
pub spec fn Pile.follows(self, before: Pile) -> Bool {
  @stand == before.stand
    and @tomatoes.size == before.tomatoes.size
    and every id, tomato in before.tomatoes {
      (was, now) = (before.bodies[id].whereabouts, @bodies[id].whereabouts)
      @tomatoes[id].identity == tomato.identity
        and (@tomatoes[id].is_bruised() or not tomato.is_bruised())
        and (now != :in_basket or was == :in_basket)
        and (now == :gone or was != :gone)
    }
}

pub spec fn Pile.basket_size(self) -> Int { @bodies.count(body => body.whereabouts == :in_basket) }

// A tomato as the round begins. If it has no place, it's in the basket.
pub data Stock { identity: Identity, place: Place? }

pub fn Pile.new(stand: Stand, stock: [Stock]) -> Pile {
  claim result.tomatoes.size == stock.size and result.still_steps == 0
  claim every id, tomato in result.tomatoes {
    tomato.identity == stock[id].identity and tomato.is_bruised() == stock[id].identity.came_bruised
  }

  claim every id, body in result.bodies {
    body.whereabouts == if stock[id].place is none { :in_basket } else { :in_play }
  }

  claim every id, it in stock {
    if it.place is some(place) {
      identical(result.bodies[id].position, stand.center_of(place))
    }
  }

  claim result.basket_size() == stock.count(it => it.place is none)

  tomatoes = stock.map(it => Tomato(it.identity))
  bodies = stock.map(it => first_body(stand, it))
  Pile { stand, tomatoes, bodies, contacts: [], still_steps: 0 }
}

fn first_body(stand: Stand, stock: Stock) -> Body {
  place = stock.place else return Body { girth: stock.identity.girth }
  Body { girth: stock.identity.girth, whereabouts: :in_play, position: stand.center_of(place) }
}

// The pile has settled when everything has been all but still for a quarter of a second.
pub fn Pile.is_settled(self) -> Bool {
  claim result == (4 * @still_steps >= steps_per_second)

  @still_steps >= settling_steps
}

// The limit is written out, so that a slip in `still_speed` or `is_still` is noticed.
spec fn Pile.is_all_but_still(self) -> Bool {
  every body in @bodies {
    body.whereabouts != :in_play or body.velocity.length() < 0.000001
  }
}

pub fn Pile.next_in_basket(self, girth: Girth) -> Int? {
  @bodies.find_where(body => body.whereabouts == :in_basket and body.girth == girth)
}

// Throws a tomato from the basket, and returns its id.
pub fn Pile.throw(edit self, aim: Aim) -> Int? {
  claim (result is not none)
    == ((old self).is_settled()
      and any body in old @bodies { body.whereabouts == :in_basket and body.girth == aim.girth })
  claim @tomatoes == old @tomatoes
  claim if result is none { identical(self, old self) } else { @still_steps == 0 }
  claim if result is some(id) {
    (old @bodies)[id].whereabouts == :in_basket
      and @bodies[id].is_in_play()
      and @bodies[id].girth == aim.girth
  }

  claim @basket_size() == old @basket_size() - if result is none { 0 } else { 1 }

  claim every id, body in @bodies { result == id or identical(body, (old @bodies)[id]) }

  if not @is_settled() { return none }
  id = try @next_in_basket(aim.girth)
  @still_steps = 0
  @bodies[id] = aim.launch(@stand)
  id
}

// Moves everything on by one step of time.
pub fn Pile.step(edit self) {
  // Every tomato keeps its identity.
  claim @tomatoes.size == old @tomatoes.size
  claim every id, tomato in @tomatoes { tomato.identity == (old @tomatoes)[id].identity }

  // One that's in play stays so until it strays, and then it's gone. The others aren't touched.
  claim every id, body in @bodies {
    if (old @bodies)[id].whereabouts == :in_play {
      body.whereabouts == if is_stray(body, @stand) { :gone } else { :in_play }
    } else {
      identical(body, (old @bodies)[id]) and identical(@tomatoes[id], (old @tomatoes)[id])
    }
  }

  claim @basket_size() == old @basket_size()

  // No tomato vanishes from over the pyramid's base, or while it's up in the air.
  claim every id, body in @bodies {
    is_in_view = body.position.x.abs() < F64(@stand.rows) or body.position.y > 1.25
    if (old @bodies)[id].whereabouts == :in_play and is_in_view { body.whereabouts == :in_play }
  }

  // A tomato bruises exactly when one contact of its own is more than its own firmness.
  claim physics.are_contacts_among(@contacts, old @bodies)
  claim every id, tomato in @tomatoes {
    tomato.is_bruised()
      == ((old @tomatoes)[id].is_bruised() or any contact in @contacts {
        contact.touches(id) and contact.force > F64(tomato.identity.firmness)
      })
  }

  // Nothing that happens in the pile can pass a bruised tomato off as a sound one.
  claim every id, tomato in old @tomatoes {
    if tomato.is_bruised() { @tomatoes[id].is_bruised() }
  }

  // The wait starts again whenever anything moves or leaves, and otherwise it's one step shorter.
  claim @still_steps
    == if @is_calm_since(old self) { min(old @still_steps + 1, settling_steps) } else { 0 }

  @contacts = physics.advance(edit @bodies, @stand)
  feel_contacts(edit @tomatoes, @contacts)
  @still_steps = if @bodies.all(is_still) { min(@still_steps + 1, settling_steps) } else { 0 }
  for edit body in @bodies {
    if body.is_in_play() and has_strayed(body, @stand) {
      body.whereabouts = :gone
      @still_steps = 0
    }
  }
}

// A stray is off the tray, and has either dropped into the crate or slowed down on the counter.
spec fn is_stray(body: Body, stand: Stand) -> Bool {
  is_past_counter = body.position.x > stand.counter_end()
  is_in_crate = is_past_counter and body.position.y < crate_depth
  is_lying = not is_past_counter and body.is_on_counter() and body.velocity.length() < stray_speed
  not stand.is_over_tray(body.position) and (is_in_crate or is_lying)
}

spec fn Pile.is_calm_since(self, before: Pile) -> Bool {
  @is_all_but_still()
    and every id, body in @bodies { body.whereabouts == before.bodies[id].whereabouts }
}

fn feel_contacts(edit tomatoes: [Tomato], contacts: [Contact]) {
  claim every id, tomato in tomatoes { is_after(tomato, (old tomatoes)[id], id, contacts) }

  for done, contact in contacts {
    invariant every id, tomato in tomatoes {
      is_after(tomato, (old tomatoes)[id], id, contacts[..done])
    }

    tomatoes[contact.first].feel(contact.force)
    if contact.second is some(second) { tomatoes[second].feel(contact.force) }
  }
}

spec fn is_after(tomato: Tomato, before: Tomato, id: Int, contacts: [Contact]) -> Bool {
  was_hit = any it in contacts { it.touches(id) and it.force > F64(before.identity.firmness) }
  is_touched = any it in contacts { it.touches(id) }
  tomato.identity == before.identity
    and tomato.is_bruised() == (before.is_bruised() or was_hit)
    and (is_touched or identical(tomato, before))
}

fn is_still(body: Body) -> Bool {
  not body.is_in_play() or body.velocity.length() < still_speed
}

fn has_strayed(body: Body, stand: Stand) -> Bool {
  if stand.is_over_tray(body.position) { return false }
  if body.position.x > stand.counter_end() { return body.position.y < crate_depth }
  body.is_on_counter() and body.velocity.length() < stray_speed
}

pub fn Pile.settle(edit self) {
  claim @is_settled() and @basket_size() == old @basket_size()

  while not @is_settled() { @step() }
}

// There's no verdict until the pile has settled.
pub fn Pile.verdict(self) -> Verdict? {
  claim (result is not none) == @is_settled()
  claim if result is not none { @is_all_but_still() }
  claim if result is some(verdict) {
    verdict.sound == range_list(0, @bodies.size).count(id => @is_sound_on_show(id))
  }

  claim if result is some(verdict) { verdict.bruised == @bruised_on_show() }
  claim if result is some(verdict) { verdict.complete_rows.size == @stand.rows }
  claim if result is some(verdict) {
    every row in 0..@stand.rows {
      verdict.complete_rows[row] == every column in 0..@stand.rows - row {
        any id in 0..@bodies.size {
          @is_sound_on_show(id) and @place_of(id) == Place { row, column }
        }
      }
    }
  }

  claim if result is some(verdict) and verdict.is_perfect() {
    every id, body in @bodies { not (body.is_in_play() and @tomatoes[id].is_bruised()) }
  }

  if not @is_settled() { return none }
  judge(@exhibits(), @stand.rows)
}

fn Pile.exhibits(self) -> List<Exhibit> {
  claim result.count(it => not it.is_bruised)
    == range_list(0, @bodies.size).count(id => @is_sound_on_show(id))
  claim result.count(it => it.is_bruised) == @bruised_on_show()
  claim result.any(it => it.is_bruised)
    == any id, body in @bodies { body.is_in_play() and @tomatoes[id].is_bruised() }
  claim every place: Place {
    result.has(Exhibit { place, is_bruised: false })
      == any id in 0..@bodies.size { @is_sound_on_show(id) and @place_of(id) == place }
  }

  var exhibits = List<Exhibit>()
  for id, body in @bodies {
    if body.is_in_play() {
      exhibits.push(Exhibit { place: @place_of(id), is_bruised: @tomatoes[id].is_bruised() })
    }
  }

  exhibits
}

spec fn Pile.is_sound_on_show(self, id: Int) -> Bool {
  @bodies[id].whereabouts == :in_play and not @tomatoes[id].is_bruised()
}

spec fn Pile.is_bruised_on_show(self, id: Int) -> Bool {
  @bodies[id].whereabouts == :in_play and @tomatoes[id].is_bruised()
}

pub spec fn Pile.bruised_on_show(self) -> Int {
  range_list(0, @bodies.size).count(id => @is_bruised_on_show(id))
}

pub fn Pile.place_of(self, id: Int) -> Place? {
  require 0 <= id < @bodies.size

  claim never panics
  claim result
    == if @bodies[id].whereabouts == :in_play {
      @stand.place_at(@bodies[id].position)
    } else {
      none
    }

  if @bodies[id].is_in_play() { @stand.place_at(@bodies[id].position) } else { none }
}

// The weight that rests on a tomato from above, not counting its own.
pub fn Pile.load_on(self, id: Int) -> F64 {
  @contacts.filter(contact => contact.touches(id)).sum(contact => {
    upward = if contact.first == id { contact.normal.y } else { -contact.normal.y }
    max(upward, 0.0) * contact.force
  })
}

pub fn Pile.in_play(self) -> List<Int> {
  List.filled_by(@bodies.size, id => id).filter(id => @bodies[id].is_in_play())
}

pub fn Pile.tomato_at(self, point: Vector) -> Int? {
  @bodies.find_where(it => it.is_in_play() and (it.position - point).length() < it.girth.radius)
}
