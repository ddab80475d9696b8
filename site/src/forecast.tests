import ./aim { max_height }
import ./levels { LevelIndex, levels }
import ./tomato { Girth }

test "a throw goes where it's forecast to, and hits at least as hard" (aim: Aim) {
  var pile = levels[8].set_out()
  expected = forecast(pile, aim) else panic("the basket has every size")
  casualties = expected.casualties(pile)
  _ = pile.throw(aim)
  for position in expected.path {
    expect pile.bodies[expected.thrown].position == position
    pile.step()
  }

  pile.settle()
  if expected.hardest_blow() is some(blow) {
    expect pile.tomatoes[blow.victim].hardest_knock >= blow.force
  }

  for id in casualties { expect pile.tomatoes[id].is_bruised() }
}

test "the forecast has the whole force of a square blow" {
  var pile = levels[0].set_out()
  aim = levels[0].solution[0]
  blow = forecast(pile, aim)?.hardest_blow()
  _ = pile.throw(aim)
  pile.settle()
  expect blow == Blow { victim: 5, force: pile.tomatoes[7].hardest_knock }
}

test "each is warned of once, hardest hit first, with ties in order and the thrown one last" {
  // 0 to 4 can take 180 N, 5 is bruised already, and the thrown one can take 240.
  hits = [(4, 200.0), (5, 300.0), (1, 181.0), (3, 200.5), (2, 200.0), (0, 180.0), (1, 250.0)]
  blows = hits.map(((victim, force)) => Blow { victim, force })
  expect Forecast { thrown: 7, path: [], blows }.casualties(levels[0].set_out()) == [1, 3, 2, 4, 7]
}

test "a knock against the wall isn't part of the first blow" {
  var pile = levels[8].set_out()
  aim = Aim { girth: :medium, height: 87, strength: 95 }
  expected = forecast(pile, aim) else panic("the basket has every size")
  expect not expected.blows.is_empty() and expected.casualties(pile).is_empty()
  _ = pile.throw(aim)
  _ = play_first_blow(edit pile, expected.thrown)
  expect pile.tomatoes[expected.thrown].is_bruised()
}

// Plays a throw to the end of its first blow, which is 40 steps from when two tomatoes first meet.
// Returns each contact that there was between the thrown one and another.
fn play_first_blow(edit pile: Pile, thrown: Int) -> List<Blow> {
  var blows = List<Blow>(), steps = 0
  while steps < 40 and not pile.is_settled() and pile.bodies[thrown].is_in_play() {
    pile.step()
    for contact in pile.contacts {
      second = contact.second else continue
      if contact.first == thrown { blows.push(Blow { victim: second, force: contact.force }) }
      if second == thrown {
        blows.push(Blow { victim: contact.first, force: contact.force })
      }
    }

    if not blows.is_empty() { steps += 1 }
  }

  blows
}

// Makes the throw, and holds the forecast's blows and its warning to what really happened.
fn expect_true_warning(before: Pile, aim: Aim) {
  var pile = copy before
  thrown = pile.throw(aim) else return
  expected = forecast(before, aim) else panic("the throw was allowed")
  warned = expected.casualties(before)
  blows = play_first_blow(edit pile, thrown)
  expect expected.blows == blows

  var felt = List.filled(pile.tomatoes.size, 0.0)
  for blow in blows {
    for id in [blow.victim, thrown] { felt[id] = max(felt[id], blow.force) }
  }

  // Nobody that it touches is bruised without a warning, and no warning is a false alarm.
  for id, tomato in pile.tomatoes {
    is_newly_bruised = tomato.is_bruised() and not before.tomatoes[id].is_bruised()
    if is_newly_bruised and id != thrown and felt[id] > 0.0 { expect warned.has(id) }
    if warned.has(id) { expect is_newly_bruised }
  }

  hurt = List.filled_by(felt.size, id => id).filter(id => {
    not before.tomatoes[id].is_bruised() and felt[id] > F64(before.tomatoes[id].identity.firmness)
  })

  expect warned == hurt.sorted_by(id => (id == thrown, -felt[id], id))
}

test "the warning is true of the hardest throw at every height of every display" {
  pile = levels[each(0..levels.size)].set_out()
  for girth in Girth.all {
    for height in 0..=max_height(pile.stand) {
      expect_true_warning(pile, Aim { girth, height, strength: 100 })
    }
  }
}

// A gentle throw is long in the air, and is still pressing on a tomato when the 40 ms are up.
test "the forecast has every contact of a gentle first blow, and no later one" {
  pile = levels[each(2, 11)].set_out()
  (girth, strength) = each((Girth.small, 26), (Girth.large, 1))
  for height in 0..=max_height(pile.stand) {
    expect_true_warning(pile, Aim { girth, height, strength })
  }
}

type Aims = List<Aim> where it.size <= 4

test "the warning is true of every throw in a round" (index: LevelIndex, aims: Aims) {
  var pile = levels[index].set_out()
  for aim in aims {
    expect_true_warning(pile, aim)
    _ = pile.throw(aim)
    pile.settle()
  }
}
