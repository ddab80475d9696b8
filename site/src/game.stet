// What's on the stall, the round that's being played on it, and the aim.
import storage
import ./aim { Aim, max_height }
import ./display { Display }
import ./effects
import ./forecast { Forecast, forecast }
import ./frames
import ./level { Level }
import ./levels { levels }
import ./picture_box
import ./playback
import ./progress { Progress }
import ./round { Round, Stars }
import ./saved_shelf
import ./shelf { Shelved, shelve }
import ./sound
import ./tomato { Girth }
import ./vector { Vector }

live saved = storage.slot("progress", Progress {})
pub live progress = @saved.value
pub live total_stars = levels.sum(level => Int(@progress.stars_for(level.title)))

// A display is `unsaved` if it came while the shelf, or its own place there, couldn't be read.
pub type Showing =
  | one_of_twelve(index: Int)
  | shelved(key: Text)
  | unsaved(Shelved)
  | draft
  | trial(Display)

live resuming = Showing.one_of_twelve(@progress.place_to_resume(levels))

pub var showing = @resuming
pub var round = Round(level_for(@showing))

pub live is_trial = @showing is :trial(_)

pub live shelf_entry: Shelved? = match @showing {
  :shelved(key) => saved_shelf.entries.get(key)
  else => none
}

// A shelved display can be renamed in the middle of its round.
pub live title: Text = @shelf_entry?.display.title else @round.level.title

// The aim outlasts a throw and a fresh start, so that a player can correct it a little at a time.
pub var chosen_aim = Aim { girth: :medium, height: 18, strength: 40 }

// While the chosen size has run out, another stands in for it.
pub live aim = Aim { ..@chosen_aim, girth: @round.size_at_hand(@chosen_aim.girth) }

pub live ready_aim: Aim? = if @round.can_throw() { @aim } else { none }

pub live outlook: Forecast? = if @ready_aim is some(aim) {
  forecast(@round.pile, aim)
} else {
  none
}

// The draft isn't played, so behind it there's a round in which nothing happens.
fn level_for(wanted: Showing) -> Level {
  match wanted {
    :one_of_twelve(index) => levels[index]
    :shelved(key) => saved_shelf.entries[key].level()
    :unsaved(entry) => entry.level()
    :draft => levels[0]
    :trial(display) => display.level("Show me that it can be mended, and you can keep it.", [])
  }
}

pub fn open(wanted: Showing) {
  @round = Round(level_for(wanted))
  @showing = wanted
  if wanted != :draft { set_aim(@chosen_aim) }
  effects.clear()
}

pub fn open_in_view(wanted: Showing) {
  open(wanted)
  picture_box.bring_into_view()
}

pub fn start_again() { open(@showing) }

// It's saved to the shelf if it can be, and played either way.
pub fn keep_and_open(entry: Shelved) {
  open(if saved_shelf.add(entry) is some(key) { :shelved(key) } else { :unsaved(entry) })
}

pub fn keep_trial() {
  :trial(display) = @showing else return
  entry = shelve(saved_shelf.entries, display, @round.throws)
  keep_and_open(entry else panic("a trial plays the same way twice"))
}

// It may have been removed in another tab.
task leave_what_was_removed {
  run while @showing is :shelved(key) and not saved_shelf.entries.has(key)

  open(@resuming)
}

// Lines up the next throw of a known solution, which means starting again if the player has left
// it.
pub fn take_hint() {
  if @round.hint() is none { start_again() }
  if @round.hint() is some(hint) { set_aim(hint) }
}

pub fn pick(girth: Girth) {
  if @round.in_basket(girth) > 0 { @chosen_aim.girth = girth }
}

pub fn set_height(height: Int) {
  @chosen_aim.height = height.clamp(0, max_height(@round.pile.stand))
}

pub fn set_strength(strength: Int) { @chosen_aim.strength = strength.clamp(1, 100) }

pub fn hold_at(point: Vector) { @chosen_aim = @chosen_aim.held_at(@round.pile.stand, point) }

pub fn set_aim(wanted: Aim) {
  @chosen_aim = wanted
  set_height(wanted.height)
}

pub fn throw() {
  thrown = copy @aim
  if not @round.throw(thrown) { return }
  sound.twang()

  // Throwing a size that stood in makes it the player's choice.
  @chosen_aim = thrown
}

task play_out {
  run while not @round.pile.is_settled()

  var seconds_owed = 0.0
  await frames.for_each(seconds => {
    before = copy @round.pile
    seconds_owed += seconds
    _ = playback.play_frame(edit @round, edit seconds_owed)
    effects.show_changes(before, @round.pile)
    if @round.stars() is some(stars) { finish(stars) }
  })
}

fn finish(stars: Stars) {
  if stars >= 2 { effects.celebrate(@round.pile.stand) }
  match @showing {
    :one_of_twelve(index) => @saved.change(it => it.record(levels[index].title, stars))
    :shelved(key) => saved_shelf.record_stars(key, stars)
    :unsaved(_) | :draft | :trial(_) => {}
  }
}
