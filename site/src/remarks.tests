import ./aim { Aim }
import ./levels { levels }

test "the grocer is alarmed by any throw, delighted by a swap, and cross about damage" {
  (aim, mood) = each(
    (levels[0].solution[0], Mood.delighted),
    (Aim { girth: :medium, height: 17, strength: 100 }, Mood.cross),
    (Aim { girth: :medium, height: 0, strength: 1 }, Mood.watchful),
  )
  var round = Round(levels[0])
  expect mood_in(round) == :watchful
  expect round.throw(aim) and mood_in(round) == :alarmed
  while not round.pile.is_settled() { round.step() }
  expect mood_in(round) == mood
}

expect newtons(180.0) == 180 and newtons(180.01) == 181
expect names_of(levels[0].set_out(), [0, 1, 2]) == "Zita, Alf and Bea"
