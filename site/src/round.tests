import ./aim { Height, Strength, max_height }
import ./filling { rows_of }
import ./levels { LevelIndex, levels }
import ./physics

pub fn settle(edit round: Round) {
  while not round.pile.is_settled() { round.step() }
}

fn play(level: Level, aims: [Aim]) -> Round {
  var round = Round(level)
  for aim in aims {
    expect round.throw(aim)
    expect round.stars() is none
    settle(edit round)
  }

  round
}

// This sails over any of the small displays.
fn miss(girth: Girth) -> Aim { Aim { girth, height: 100, strength: 60 } }

test "mending a display in par earns three stars, and ends the round" {
  var round = play(levels[0], levels[0].solution)
  expect round.stars() == 3
  expect not round.throw(miss(:small))
}

test "mending it in more throws earns two" {
  expect play(levels[0], [miss(:small), levels[0].solution[0]]).stars() == 2
}

test "an empty basket ends the round, with a star only if the display is better than it was" {
  level = Level { ..levels[6], basket: [:medium] }
  expect play(level, [level.solution[0]]).stars() == 1
  expect play(level, [miss(:medium)]).stars() == 0
}

// The sound fruit, complete rows and stars after a round of one throw.
fn outcome(rows: Str, aim: Aim) -> (Int, Int, Int) {
  round = play(Level { ..levels[0], rows: rows_of(rows), basket: [aim.girth] }, [aim])
  verdict = round.pile.verdict() else panic("it has settled")
  (verdict.sound, verdict.complete_row_count(), round.stars() else panic("the basket is empty"))
}

test "one more complete row earns a star, and so does one more sound tomato" {
  // This has 8 sound tomatoes and 2 complete rows to begin with.
  expect outcome("x-ox-ooo-oooo", aim_of(:medium, 44, 100)) == (8, 3, 1)

  // This has 4 and 2.
  expect outcome("o-xx-ooo", aim_of(:large, 18, 60)) == (5, 2, 1)
}

// The sound fruit, complete rows and bruised fruit on show.
fn counts(round: Round) -> (Int, Int, Int) {
  verdict = round.pile.verdict() else panic("it has settled")
  (verdict.sound, verdict.complete_row_count(), verdict.bruised)
}

fn bruised_ids(round: Round) -> List<Int> {
  round.pile.in_play().filter(id => round.pile.tomatoes[id].is_bruised())
}

test "as many bruised as at the start still earns the star, even if they aren't the same ones" {
  aims = [
    aim_of(:small, 39, 100), aim_of(:medium, 46, 20), aim_of(:small, 46, 100),
    aim_of(:large, 70, 26),
  ]
  (start, end) = (Round(levels[6]), play(levels[6], aims))
  expect counts(start) == (8, 2, 2) and counts(end) == (8, 3, 2)
  expect bruised_ids(end) != bruised_ids(start)
  expect end.stars() == 1
}

test "bruised fruit that's knocked out before the end doesn't cost the star" {
  aims = [
    aim_of(:large, 62, 26), aim_of(:medium, 61, 20), aim_of(:small, 51, 100),
    aim_of(:medium, 57, 100),
  ]
  expect counts(Round(levels[2])) == (8, 2, 1)
  expect counts(play(levels[2], aims[..3])) == (8, 2, 2)
  end = play(levels[2], aims)
  expect counts(end) == (9, 3, 1) and end.stars() == 1
}

test "fewer bruised tomatoes earn nothing by that alone" {
  aims = [
    aim_of(:large, 23, 13), aim_of(:medium, 45, 16), aim_of(:small, 41, 45),
    aim_of(:small, 57, 100),
  ]
  (start, end) = (Round(levels[6]), play(levels[6], aims))
  expect counts(start) == (8, 2, 2) and counts(end) == (8, 2, 1)
  expect end.stars() == 0
}

test "a round goes on with more fruit bruised, and can still be mended" {
  aims = [aim_of(:small, 17, 100), aim_of(:medium, 19, 100), aim_of(:large, 32, 19)]
  spoiled = play(levels[0], aims[..1])
  expect counts(spoiled) == (4, 1, 2) and spoiled.can_throw() and spoiled.stars() is none
  expect play(levels[0], aims).stars() == 2
}

test "a size that has run out can't be thrown" {
  var round = play(levels[0], [miss(:small)])
  expect round.in_basket(:small) == 0 and round.in_basket(:medium) == 2
  expect not round.throw(miss(:small))
  expect round.throws.size == 1 and round.stars() is none
}

test "the latest throw plays out again to the very same end" {
  round = play(levels[2], levels[2].solution)
  var again = round.latest_throw() else panic("there have been two throws")
  again.settle()
  expect again == round.pile
  expect Round(levels[2]).latest_throw() is none
}

test "hints follow the solution until the player leaves it" {
  level = levels[2]
  expect Round(level).hint() == level.solution[0]
  expect play(level, level.solution[..1]).hint() == level.solution[1]
  expect play(level, [miss(:small)]).hint() is none
}

test "whatever is thrown at any display, it settles, and every tomato is accounted for" (
  aims: [Aim; 6],
  number: u8,
) {
  var round = Round(levels[Int(number) % levels.size])
  cast = round.pile.tomatoes.map(it => it.identity)
  for aim in aims {
    _ = round.throw(aim)
    for _ in 0..15_000 {
      if not round.pile.is_settled() { round.step() }
    }

    verdict = round.pile.verdict() else panic("it's still moving after 15 seconds")
    out_of_play = round.pile.bodies.count(body => not body.is_in_play())
    expect verdict.sound + verdict.bruised + out_of_play == cast.size
    expect round.pile.tomatoes.map(it => it.identity) == cast
  }
}

// Leaves a judged display alone for ten more seconds. It mustn't stir, let alone change.
fn expect_verdict_to_stand(judged: Pile) {
  var pile = copy judged
  for _ in 0..10 * physics.steps_per_second {
    pile.step()
    expect pile.is_settled()
  }

  expect pile.verdict() == judged.verdict() and pile.tomatoes == judged.tomatoes
  for id, body in pile.bodies {
    expect (body.position - judged.bodies[id].position).length() < 0.001
  }
}

fn aim_of(girth: Girth, height: Height, strength: Strength) -> Aim {
  Aim { girth, height, strength }
}

test "a throw that leaves a tomato balanced on another isn't judged until it has toppled" {
  (index, aims): (Int, List<Aim>) = each(
    (0, [aim_of(:small, 37, 37)]),
    (6, [aim_of(:small, 48, 41)]),
    (9, [aim_of(:small, 69, 39)]),
    // The last of these leaves a bruised one teetering, which then falls off the tray.
    (
      6,
      [
        aim_of(:medium, 21, 57), aim_of(:small, 12, 82), aim_of(:small, 31, 87),
        aim_of(:large, 21, 36),
      ],
    ),
  )
  expect_verdict_to_stand(play(levels[index], aims).pile)
}

test "the verdict on each display stands, as it's found and after each throw of its solution" {
  level = levels[each(0..levels.size)]
  for count in 0..=level.par() {
    expect_verdict_to_stand(play(level, level.solution[..count]).pile)
  }
}

test "the verdict stands after any throws" (index: LevelIndex, aims: [Aim; 3]) {
  set_time_limit(2m)
  var round = Round(levels[index])
  for aim in aims {
    _ = round.throw(Aim { ..aim, height: aim.height % (max_height(round.pile.stand) + 1) })
    settle(edit round)
  }

  expect_verdict_to_stand(round.pile)
}
