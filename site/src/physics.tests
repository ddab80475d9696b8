fn body_at(x: F64, y: F64, girth: Girth = :medium, speed: F64 = 0.0) -> Body {
  Body { girth, whereabouts: :in_play, position: Vector { x, y }, velocity: Vector { x: speed } }
}

fn run(edit bodies: [Body], stand: Stand, steps: Int) -> List<Contact> {
  for _ in 1..steps { _ = advance(edit bodies, stand) }
  advance(edit bodies, stand)
}

test "a pyramid stands, and the stand carries exactly its weight" {
  stand = Stand { rows: each(1..=6) }
  centers = stand.places().map(place => stand.center_of(place))
  var bodies = centers.map(center => body_at(center.x, center.y))
  contacts = run(edit bodies, stand, 2000)
  for id, body in bodies { expect (body.position - centers[id]).length() < 0.4 }
  carried = contacts.filter(it => it.second is none).sum(it => -it.normal.y * it.force)
  expect carried.is_near(F64(bodies.size), 0.01)
}

test "a step is a millisecond" {
  var bodies = [body_at(-200.0, 100.0, speed: 7.0)]
  _ = run(edit bodies, Stand { rows: 3 }, 1000)
  expect bodies[0].position.x.is_near(-193.0, 0.001)
    and bodies[0].velocity.y.is_near(-gravity, 0.001)
}

test "a blow travels through touching fruit, and keeps its momentum" {
  var bodies = [
    body_at(-19.0, 50.0, girth: :large, speed: 40.0),
    body_at(-16.0, 50.0),
    body_at(-14.0, 50.0),
    body_at(-12.0, 50.0),
  ]
  _ = run(edit bodies, Stand { rows: 3 }, 200)
  expect bodies.sum(it => it.girth.weight * it.velocity.x).is_near(1.7 * 40.0, 0.001)
  expect bodies[3].velocity.x > bodies[0].velocity.x
}

test "tomatoes that are out of play neither move nor push" {
  waiting = Body {
    ..body_at(-9.0, 50.0),
    whereabouts: each(Whereabouts.in_basket, Whereabouts.gone),
  }

  var bodies = [body_at(-10.0, 50.0), waiting, body_at(-8.0, 50.0)]
  expect run(edit bodies, Stand { rows: 3 }, 1).is_empty()
  expect bodies[1] == waiting
}

test "the wall stops even the fastest tomato" {
  stand = Stand { rows: 3 }
  var bodies = [
    body_at(0.0, 20.0, girth: each(Girth.small, Girth.medium, Girth.large), speed: 130.0),
  ]
  _ = run(edit bodies, stand, 200)
  expect bodies[0].position.x < stand.wall() and bodies[0].velocity.x < 0.0
}

// These are small enough that most of the bodies touch.
type Tenths = Int where -20 <= it <= 20
data Drop { girth: Girth, x: Tenths, y: Tenths, across: Tenths, up: Tenths }

// The force between two tomatoes, worked out plainly from Hertz's law.
fn force_between(a: Body, b: Body) -> F64 {
  (dx, dy) = (b.position.x - a.position.x, b.position.y - a.position.y)
  distance = dx.hypot(dy)
  squash = a.girth.radius + b.girth.radius - distance
  if squash <= 0.0 or distance == 0.0 { return 0.0 }
  closing = ((a.velocity.x - b.velocity.x) * dx + (a.velocity.y - b.velocity.y) * dy) / distance
  max(200.0 * squash.pow(1.5) + 5.3 * closing * squash.sqrt(), 0.0)
}

test "two tomatoes that press together have one contact, which has their whole force" (
  drops: [Drop; 5],
) {
  before = drops.map(it => {
    body = body_at(F64(it.x) / 10.0 - 20.0, F64(it.y) / 10.0 + 50.0, girth: it.girth)
    Body { ..body, velocity: Vector { x: F64(it.across), y: F64(it.up) } }
  })

  var bodies = copy before
  contacts = advance(edit bodies, Stand { rows: 3 })
  expect contacts.all(it => it.second is not none)
  for a in 0..before.size {
    for b in 0..a {
      between = contacts.filter(it => it.touches(a) and it.touches(b))
      expect between.size <= 1
      expect between.sum(it => it.force).is_near(force_between(before[a], before[b]), 0.00001)
    }
  }
}

// The push on a body from something whose nearest point or center is at x and y.
fn push_from(body: Body, x: F64, y: F64, radius: F64) -> Vector {
  (dx, dy) = (body.position.x - x, body.position.y - y)
  distance = dx.hypot(dy)
  squash = body.girth.radius + radius - distance
  if squash <= 0.0 { return Vector {} }
  closing = -(body.velocity.x * dx + body.velocity.y * dy) / distance
  force = max(200.0 * squash.pow(1.5) + 5.3 * closing * squash.sqrt(), 0.0)
  Vector { x: dx, y: dy } * (force / distance)
}

// A stand for three rows, written out: the wall, four ridges, and the counter's top, corner or end.
fn pushes_on(body: Body) -> List<Vector> {
  (x, y) = (body.position.x, body.position.y)
  var pushes: List<Vector> = [push_from(body, 8.43, y, 0.0)]
  for ridge in [-3.03, -1.01, 1.01, 3.03] { pushes.push(push_from(body, ridge, -0.65, 1.0)) }
  (near_x, near_y) = if x < 4.03 { (x, 0.0) } else if y > 0.0 { (4.03, 0.0) } else { (4.03, y) }
  pushes.push(push_from(body, near_x, near_y, 0.0))
  pushes.filter(push => push.length() > 0.0)
}

test "the stand and the wall press on a tomato once wherever it touches them, and nowhere else" {
  girth = each(Girth.small, Girth.medium, Girth.large)
  velocity = each(Vector {}, Vector { x: 30.0, y: -20.0 }, Vector { x: -30.0, y: 5.0 })
  for across in -80..84 {
    for up in -40..30 {
      (x, y) = (F64(across) / 10.0 + 0.017, F64(up) / 10.0 + 0.013)
      is_inside_counter = x < 4.03 and y < 0.0
      if is_inside_counter { continue }
      body = Body { ..body_at(x, y, girth: girth), velocity }
      var bodies = [body]
      contacts = advance(edit bodies, Stand { rows: 3 })
      expected = pushes_on(body)
      expect contacts.size == expected.size
      for push in expected {
        expect contacts.any(it => (it.normal * it.force + push).length() < 0.00001)
      }
    }
  }
}
