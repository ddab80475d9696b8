// A settled pyramid whose top tomato is bruised, with one of each size in the basket.
fn pyramid(rows: stand.RowCount, firmness: Size = 200) -> Pile {
  stand = Stand { rows }
  var stock = stand.places().map(place => {
    came_bruised = place.row == rows - 1
    Stock { identity: Identity { name: "Ada", girth: :medium, firmness, came_bruised }, place }
  })

  for girth in Girth.all {
    stock.push(Stock { identity: Identity { name: "Bo", girth, firmness: 200 }, place: none })
  }

  var pile = Pile(stand, stock)
  pile.settle()
  pile
}

const at_the_top = Aim { girth: :medium, height: 33, strength: 50 }

test "a fresh tomato knocks out the bruised one and takes its place" {
  var pile = pyramid(3)
  expect pile.verdict() == Verdict { sound: 5, bruised: 1, complete_rows: [true, true, false] }
  expect pile.throw(at_the_top) == 7
  pile.settle()
  expect pile.place_of(7) == Place { row: 2, column: 0 }
  expect pile.bodies[5].whereabouts == :gone
  expect pile.verdict() == Verdict { sound: 6, bruised: 0, complete_rows: [true, true, true] }
}

test "there's no verdict and no second throw while anything moves" {
  var pile = pyramid(3)
  _ = pile.throw(at_the_top)
  while pile.bodies.any(body => body.is_in_play() and body.velocity.length() > 0.1) {
    expect pile.verdict() is none
    expect pile.throw(Aim { ..at_the_top, girth: :small }) is none
    pile.step()
  }
}

test "the verdict comes a quarter of a second after the last movement, no sooner or later" (
  aim: Aim,
) {
  var pile = pyramid(3)
  _ = pile.throw(aim)
  var calm_milliseconds = 0
  while calm_milliseconds < 250 {
    expect pile.verdict() is none
    in_play = pile.in_play()
    pile.step()
    is_calm =
      pile.in_play() == in_play and in_play.all(id => pile.bodies[id].velocity.length() < 0.000001)
    calm_milliseconds = if is_calm { calm_milliseconds + 1 } else { 0 }
  }

  expect pile.verdict() is not none
}

test "a tomato can't be thrown twice" {
  var pile = pyramid(3)
  _ = pile.throw(at_the_top)
  pile.settle()
  expect pile.throw(at_the_top) is none
}

test "contacts that are each bearable don't bruise, however much they add up to" {
  // This one's four contacts come to 4.6 N, and the hardest was 2.2 N as the pyramid was set down.
  pile = pyramid(4, firmness: 3)
  expect pile.contacts.filter(it => it.touches(1)).sum(it => it.force) > 4.0
  expect not pile.tomatoes[1].is_bruised()
}

test "a blow bruises soft fruit that the thrown tomato never touches" {
  var pile = pyramid(3, firmness: 20)
  _ = pile.throw(Aim { girth: :medium, height: 16, strength: 60 })
  pile.settle()
  expect pile.tomatoes[4].is_bruised() and not pile.tomatoes[7].is_bruised()
}

test "the top tomato's weight is shared by the two below it" {
  pile = pyramid(2)
  expect pile.load_on(2) == 0.0
  expect pile.load_on(0).is_near(0.5, 0.02) and pile.load_on(1).is_near(0.5, 0.02)
}

test "any throw settles soon, with no tomato jumping, and all that stay are on the tray" (
  aim: Aim,
  stand: Stand,
) {
  var pile = pyramid(stand.rows)
  _ = pile.throw(aim)
  var steps = 0
  while not pile.is_settled() {
    before = pile.bodies.map(body => body.position)
    pile.step()
    steps += 1
    expect steps < 12 * physics.steps_per_second
    for id, body in pile.bodies { expect (body.position - before[id]).length() < 0.15 }
  }

  for body in pile.bodies {
    expect not body.is_in_play() or (stand.is_over_tray(body.position) and body.position.y > 0.0)
  }
}

test "a tomato that's teetering on a ridge isn't taken to have settled" {
  identity = Identity { name: "Ada", girth: :medium, firmness: 200 }
  var pile = Pile(Stand { rows: 2 }, [Stock { identity, place: Place { row: 0, column: 0 } }])
  pile.bodies[0].position = Vector { x: 0.005, y: 1.32 }
  pile.settle()
  expect pile.bodies[0].position.x.is_near(1.01, 0.02)
}

// Where a lone tomato is after one step, on a stand whose tray ends at 3.03 and counter at 4.03.
fn whereabouts_from(x: F64, y: F64, speed: F64) -> physics.Whereabouts {
  identity = Identity { name: "Ada", girth: :medium, firmness: 200 }
  var pile = Pile(Stand { rows: 3 }, [Stock { identity, place: Place { row: 0, column: 0 } }])
  pile.bodies[0].position = Vector { x, y }
  pile.bodies[0].velocity = Vector { x: speed }
  pile.step()
  pile.bodies[0].whereabouts
}

test whereabouts_from {
  -2.02, 1.0, 0.0 => :in_play
  // Beside the tray, it's picked up once it's lying on the counter and has slowed down.
  -6.0, 1.0, 2.9  => :gone
  -6.0, 1.0, 3.1  => :in_play
  -6.0, 1.1, 0.0  => :in_play
  // Past the counter's end, it falls all the way into the crate.
  6.0, 1.0, 0.0   => :in_play
  6.0, -4.4, 0.0  => :in_play
  6.0, -4.6, 0.0  => :gone
}
