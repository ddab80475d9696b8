import ./aim { Aim, Height, Strength }
import ./forecast { forecast }
import ./levels { levels }
import ./round { settle }
import ./tomato { Girth }

test "the grocer is alarmed by any throw, delighted by a swap, and cross about damage" {
  (aim, mood) = each(
    (levels[0].solution[0], Mood.delighted),
    (Aim { girth: :medium, height: 17, strength: 100 }, Mood.cross),
    (Aim { girth: :medium, height: 0, strength: 1 }, Mood.watchful),
  )
  var round = Round(levels[0])
  expect mood_in(round) == :watchful
  expect round.throw(aim) and mood_in(round) == :alarmed
  settle(edit round)
  expect mood_in(round) == mood
}

expect newtons(180.0) == 180 and newtons(180.01) == 181
expect names_of(levels[0].set_out(), [0, 1, 2]) == "Zita, Alf and Bea"

// What's forecast for the first throw at a display. Displays count from 1, as they do on the page.
fn outlook_for(display: Int, girth: Girth, height: Height, strength: Strength) -> Text {
  (pile, aim) = (levels[display - 1].set_out(), Aim { girth, height, strength })
  describe_forecast(forecast(pile, aim) else panic("the basket has that size"), pile)
}

test outlook_for {
  9, :medium, 27, 75  => "Hits Vera with 124 N. That will bruise Zita."
  // Zita can take 70 N. She gets 69, and then 72.
  9, :medium, 26, 69  => "Hits Vera with 111 N. Vera can take 180."
  9, :medium, 26, 70  => "Hits Vera with 111 N. That will bruise Zita."
  // Ezra is bruised already.
  1, :large, 28, 100  => "Hits Ezra with 206 N. That will bruise Cosmo."
  9, :small, 23, 94   => "Hits Vera with 193 N. That will bruise Vera and Zita."
  // Gino gets 185 N, and Enzo is the thrown one.
  4, :large, 13, 100  => "Hits Kiki with 225 N. That will bruise Kiki, Gino and Enzo."
  // Zita is touched too, with 62 N.
  1, :medium, 17, 100 => "Hits Cosmo with 256 N. That will bruise Cosmo and Gino."
  // The hardest contact comes in the last 10 ms of the blow.
  3, :small, 54, 26   => "Hits Milo with 11 N. That one's bruised already."
}
