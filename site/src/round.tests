import ./levels { levels }

fn play(level: Level, aims: [Aim]) -> Round {
  var round = Round(level)
  for aim in aims {
    expect round.throw(aim)
    expect round.stars() is none
    while not round.pile.is_settled() { round.step() }
  }

  round
}

// This sails over any of the small displays.
fn miss(girth: Girth) -> Aim { Aim { girth, height: 100, strength: 60 } }

test "mending a display in par earns three stars, and ends the round" {
  var round = play(levels[0], levels[0].solution)
  expect round.stars() == 3
  expect not round.throw(miss(:small))
}

test "mending it in more throws earns two" {
  expect play(levels[0], [miss(:small), levels[0].solution[0]]).stars() == 2
}

test "an empty basket ends the round, with a star only if the display is better than it was" {
  level = Level { ..levels[6], basket: [:medium] }
  expect play(level, [level.solution[0]]).stars() == 1
  expect play(level, [miss(:medium)]).stars() == 0
}

test "a size that has run out can't be thrown" {
  var round = play(levels[0], [miss(:small)])
  expect round.in_basket(:small) == 0 and round.in_basket(:medium) == 2
  expect not round.throw(miss(:small))
  expect round.throws.size == 1 and round.stars() is none
}

test "the latest throw plays out again to the very same end" {
  round = play(levels[2], levels[2].solution)
  var again = round.latest_throw() else panic("there have been two throws")
  again.settle()
  expect again == round.pile
  expect Round(levels[2]).latest_throw() is none
}

test "hints follow the solution until the player leaves it" {
  level = levels[2]
  expect Round(level).hint() == level.solution[0]
  expect play(level, level.solution[..1]).hint() == level.solution[1]
  expect play(level, [miss(:small)]).hint() is none
}

test "whatever is thrown at any display, it settles, and every tomato is accounted for" (
  aims: [Aim; 6],
  number: u8,
) {
  var round = Round(levels[Int(number) % levels.size])
  cast = round.pile.tomatoes.map(it => it.identity)
  for aim in aims {
    _ = round.throw(aim)
    for _ in 0..15_000 {
      if not round.pile.is_settled() { round.step() }
    }

    verdict = round.pile.verdict() else panic("it's still moving after 15 seconds")
    out_of_play = round.pile.bodies.count(body => not body.is_in_play())
    expect verdict.sound + verdict.bruised + out_of_play == cast.size
    expect round.pile.tomatoes.map(it => it.identity) == cast
  }
}
