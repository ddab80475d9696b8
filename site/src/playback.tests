import ./aim { Aim, max_height }
import ./levels { LevelIndex, levels }
import ./round { settle }

type FrameRate = Int where 10 <= it <= 240

test "a replay ends just as its throw did, at any frame rate" (
  index: LevelIndex,
  aims: [Aim; 2],
  rate: FrameRate,
) {
  var round = Round(levels[index])
  for aim in aims {
    height = aim.height % (max_height(round.pile.stand) + 1)
    if not round.throw(Aim { ..aim, height }) { continue }
    settle(edit round)

    var shown = round.latest_throw() else panic("there has been a throw")
    var seconds_owed = 0.0
    while not play_frame(edit shown, edit seconds_owed) { seconds_owed += 1.0 / F64(rate) }
    expect shown == round.pile
  }
}
