// The state of the game, and everything that a player can do to it.
import storage
import ./aim { Aim, max_height }
import ./effects
import ./forecast { Forecast, forecast }
import ./frames
import ./levels { levels }
import ./playback
import ./progress { Progress }
import ./round { Round, Stars }
import ./sound
import ./tomato { Girth }
import ./vector { Vector }

live saved = storage.slot("progress", Progress {})
pub live progress = @saved.value
pub live total_stars = levels.sum(level => Int(@progress.stars_for(level.title)))

pub var level_index = @progress.place_to_resume(levels)
pub var round = Round(levels[@level_index])

// The aim outlasts a throw and a fresh start, so that a player can correct it a little at a time.
pub var aim = Aim { girth: :medium, height: 18, strength: 40 }

pub live ready_aim: Aim? = if @round.can_throw() { @aim } else { none }

pub live outlook: Forecast? = if @ready_aim is some(aim) {
  forecast(@round.pile, aim)
} else {
  none
}

pub fn open_level(index: Int) {
  @level_index = index
  @round = Round(levels[index])
  set_aim(@aim)
  effects.clear()
}

pub fn start_again() { open_level(@level_index) }

// Lines up the next throw of a known solution, which means starting again if the player has left
// it.
pub fn take_hint() {
  if @round.hint() is none { start_again() }
  if @round.hint() is some(hint) { set_aim(hint) }
}

pub fn pick(girth: Girth) {
  if @round.in_basket(girth) > 0 { @aim.girth = girth }
}

pub fn set_height(height: Int) { @aim.height = height.clamp(0, max_height(@round.pile.stand)) }
pub fn set_strength(strength: Int) { @aim.strength = strength.clamp(1, 100) }

pub fn hold_at(point: Vector) { @aim = @aim.held_at(@round.pile.stand, point) }

pub fn set_aim(wanted: Aim) {
  pick(wanted.girth)
  pick_what_is_left()
  set_height(wanted.height)
  set_strength(wanted.strength)
}

pub fn throw() {
  if not @round.throw(@aim) { return }
  sound.twang()
  pick_what_is_left()
}

fn pick_what_is_left() {
  if @round.in_basket(@aim.girth) == 0 {
    for girth in Girth.all { pick(girth) }
  }
}

task play_out {
  run while not @round.pile.is_settled()

  var time = await Window.next_frame(), seconds_owed = 0.0
  loop {
    (now, seconds) = await frames.next(time)
    time = now
    seconds_owed += seconds
    before = copy @round.pile
    while seconds_owed > 0.0 and not @round.pile.is_settled() {
      seconds_owed -= playback.seconds_for_step(@round.pile)
      @round.step()
    }

    effects.show_changes(before, @round.pile)
    if @round.stars() is some(stars) { finish(stars) }
  }
}

fn finish(stars: Stars) {
  if stars >= 2 { effects.celebrate(@round.pile.stand) }
  title = @round.level.title
  @saved.change(it => it.record(title, stars))
}
