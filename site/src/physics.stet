// How tomatoes move. Each is a soft, slippery disc that pushes back when it's squashed, so the same
// contact forces hold the pyramid up and carry a blow along a row.
//
// Time goes in fixed steps, with nothing but arithmetic and square roots, so a throw plays out the
// same way on every screen.
import ./stand { Stand, ridge_radius }
import ./tomato { Girth }
import ./vector { Vector }

pub const steps_per_second = 1000
pub const gravity = 60.0
const step_seconds = 1.0 / F64(steps_per_second)

const stiffness = 200.0
const damping = 5.3

// The mat's bristles slow whatever slides over them. That's what lets one row be driven along
// while the rows above it stay behind.
const mat_drag = Vector { x: 20.0, y: 10.0 }
const counter_drag = 1.5

pub type Whereabouts = in_basket | in_play | gone

pub data Body {
  girth: Girth,
  whereabouts: Whereabouts = :in_basket,
  position: Vector = Vector {},
  velocity: Vector = Vector {},
}

pub fn Body.is_in_play(self) -> Bool { @whereabouts == :in_play }
pub fn Body.is_on_counter(self) -> Bool { @position.y < @girth.radius + 0.05 }

// A place where the tomato `first` presses on `second`, or on the stand if that's none. `normal`
// points away from the first one's center.
pub data Contact { first: Int, second: Int?, point: Vector, normal: Vector, force: F64 }

pub fn Contact.touches(self, id: Int) -> Bool { @first == id or @second == id }

// Moves the bodies on by one step, and returns the contacts that pushed them.
pub fn advance(edit bodies: [Body], stand: Stand) -> List<Contact> {
  claim every id, body in bodies {
    body.girth == (old bodies)[id].girth and body.whereabouts == (old bodies)[id].whereabouts
  }

  claim every id, body in old bodies { body.is_in_play() or identical(bodies[id], body) }
  claim are_contacts_among(result, old bodies)

  var contacts = List<Contact>()
  for id, body in bodies {
    invariant every done in 0..id { has_contacts_of(contacts, bodies, done, bodies.size) }

    if not body.is_in_play() { continue }
    add_tomato_contacts(edit contacts, bodies, id)
    add_stand_contacts(edit contacts, stand, body, id)
  }

  for contact in contacts {
    bodies[contact.first].push(contact.normal, -contact.force)
    if contact.second is some(second) { bodies[second].push(contact.normal, contact.force) }
  }

  for edit body in bodies {
    if body.is_in_play() { body.move(stand) }
  }

  contacts
}

// No contact is made up, and none between two tomatoes is missed.
pub spec fn are_contacts_among(contacts: [Contact], bodies: [Body]) -> Bool {
  every contact in contacts { is_real(contact, bodies) }
    and every id in 0..bodies.size { has_contacts_of(contacts, bodies, id, bodies.size) }
}

// A contact pushes, and only on tomatoes that are in play. Between two, it has their whole force.
spec fn is_real(contact: Contact, bodies: [Body]) -> Bool {
  first = bodies.get(contact.first) else return false
  id = contact.second else return first.is_in_play() and contact.force > 0.0
  second = bodies.get(id) else return false
  contact.first < id and are_pressing(first, second) and contact.force == hertz_force(first, second)
}

// There's a contact for each later tomato, up to `end`, that this one presses on.
spec fn has_contacts_of(contacts: [Contact], bodies: [Body], id: Int, end: Int) -> Bool {
  every other in id + 1..end {
    if are_pressing(bodies[id], bodies[other]) {
      any it in contacts { it.first == id and it.second == other }
    }
  }
}

spec fn are_pressing(a: Body, b: Body) -> Bool {
  (gap, reach) = (b.position - a.position, a.girth.radius + b.girth.radius)
  a.is_in_play()
    and b.is_in_play()
    and 0.0 < gap.dot(gap) < reach * reach
    and hertz_force(a, b) > 0.0
}

spec fn hertz_force(a: Body, b: Body) -> F64 {
  gap = b.position - a.position
  squash = a.girth.radius + b.girth.radius - gap.length()
  closing_speed = (a.velocity - b.velocity).dot(gap / gap.length())
  squash.sqrt() * (stiffness * squash + damping * closing_speed)
}

spec fn keeps(contacts: [Contact], earlier: [Contact]) -> Bool {
  contacts.size >= earlier.size and every at, it in earlier { identical(contacts[at], it) }
}

fn Body.push(edit self, direction: Vector, force: F64) {
  @velocity += direction * (force * gravity / @girth.weight * step_seconds)
}

fn Body.move(edit self, stand: Stand) {
  @velocity.y -= gravity * step_seconds
  if stand.is_on_mat(@position) {
    @velocity.x *= 1.0 - mat_drag.x * step_seconds
    @velocity.y *= 1.0 - mat_drag.y * step_seconds
  } else if @is_on_counter() {
    @velocity.x *= 1.0 - counter_drag * step_seconds
  }

  @position += @velocity * step_seconds
}

fn add_tomato_contacts(edit contacts: List<Contact>, bodies: [Body], id: Int) {
  proved require 0 <= id < bodies.size and bodies[id].is_in_play()
  proved require every contact in contacts { is_real(contact, bodies) }
  claim every contact in contacts { is_real(contact, bodies) }
  claim keeps(contacts, old contacts) and has_contacts_of(contacts, bodies, id, bodies.size)

  body = bodies[id]
  for other_id in id + 1..bodies.size {
    invariant keeps(contacts, old contacts) and has_contacts_of(contacts, bodies, id, other_id)

    other = bodies[other_id]
    if other.is_in_play() and body.overlaps(other.position, other.girth.radius) {
      obstacle = Obstacle { center: other.position, radius: other.girth.radius, id: other_id }
      add_contact(edit contacts, body, id, obstacle, body.velocity - other.velocity)
    }
  }
}

// The counter and the wall each push from their nearest point, as if that were a disc of no size.
fn add_stand_contacts(edit contacts: List<Contact>, stand: Stand, body: Body, id: Int) {
  claim keeps(contacts, old contacts)
  claim every at, it in contacts {
    at < (old contacts).size or (it.first == id and it.second is none and it.force > 0.0)
  }

  (x, y) = (body.position.x, body.position.y)
  touch_stand(edit contacts, body, id, Vector { x: stand.wall(), y }, 0.0)
  if y > 2.0 { return }
  counter = Vector { x: min(x, stand.counter_end()), y: min(y, 0.0) }
  touch_stand(edit contacts, body, id, counter, 0.0)
  for index in 0..=stand.rows {
    touch_stand(edit contacts, body, id, stand.ridge(index), ridge_radius)
  }
}

fn touch_stand(edit contacts: List<Contact>, body: Body, id: Int, center: Vector, radius: F64) {
  if body.overlaps(center, radius) {
    add_contact(edit contacts, body, id, Obstacle { center, radius, id: none }, body.velocity)
  }
}

data Obstacle { center: Vector, radius: F64, id: Int? }

fn Body.overlaps(self, center: Vector, radius: F64) -> Bool {
  (across, up, reach) = (center.x - @position.x, center.y - @position.y, @girth.radius + radius)
  0.0 < across * across + up * up < reach * reach
}

// This is Hertz's law for soft spheres, with damping so that they thud and don't bounce.
fn add_contact(
  edit contacts: List<Contact>,
  body: Body,
  id: Int,
  obstacle: Obstacle,
  approach: Vector,
) {
  offset = obstacle.center - body.position
  distance = offset.length()
  normal = offset / distance
  squash = body.girth.radius + obstacle.radius - distance
  force = squash.sqrt() * (stiffness * squash + damping * approach.dot(normal))
  if force > 0.0 {
    // Two tomatoes share the squash, and the stand takes none of it.
    depth = if obstacle.id is none { squash } else { squash / 2.0 }
    point = body.position + normal * (body.girth.radius - depth)
    contacts.push(Contact { first: id, second: obstacle.id, point, normal, force })
  }
}
