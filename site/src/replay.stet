// Watching the latest throw again, slowly. It's played on a copy, so the round isn't touched.
import ./effects
import ./frames
import ./game
import ./picture_box
import ./pile { Pile }
import ./playback

const speed = 0.3

pub var pile: Pile? = none

pub live is_playing = @pile is not none
pub live can_start = game.round.pile.is_settled() and not game.round.throws.is_empty()

pub fn toggle() {
  @pile = if @can_start and not @is_playing { game.round.latest_throw() } else { none }
  if @is_playing { picture_box.bring_into_view() }
}

task play {
  run while @is_playing

  var seconds_owed = 0.0
  await frames.for_each(seconds => {
    before = copy (@pile else return)
    var after = copy before
    seconds_owed += seconds * speed
    is_over = playback.play_frame(edit after, edit seconds_owed)
    effects.show_changes(before, after)
    @pile = if is_over { none } else { after }
  })
}

task stop_when_play_goes_on {
  restart on game.round.throws, game.round.level, game.aim

  @pile = none
}
