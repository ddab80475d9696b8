import ./levels { levels }

test "a throw goes where it's forecast to, and hits at least as hard" (aim: Aim) {
  var pile = levels[8].set_out()
  expected = forecast(pile, aim) else panic("the basket has every size")
  casualties = expected.casualties(pile)
  _ = pile.throw(aim)
  for position in expected.path {
    expect pile.bodies[expected.thrown].position == position
    pile.step()
  }

  pile.settle()
  if expected.blow is some(blow) {
    expect pile.tomatoes[blow.victim].hardest_knock >= blow.force
  }

  for id in casualties { expect pile.tomatoes[id].is_bruised() }
}

test "the forecast has the whole force of a square blow" {
  var pile = levels[0].set_out()
  aim = levels[0].solution[0]
  blow = forecast(pile, aim)?.blow
  _ = pile.throw(aim)
  pile.settle()
  expect blow == Blow { victim: 5, force: pile.tomatoes[7].hardest_knock }
}
