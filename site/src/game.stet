// The state of the game, and everything that a player can do to it.
import storage
import ./aim { Aim, max_height }
import ./display { Display, Title }
import ./effects
import ./forecast { Forecast, forecast }
import ./frames
import ./level { Level }
import ./levels { levels }
import ./link_memory
import ./playback
import ./progress { Progress }
import ./round { Round, Stars }
import ./shelf { Shelf, Shelved, key_for, renamed, shelve }
import ./sound
import ./tomato { Girth }
import ./vector { Vector }

live saved = storage.slot("progress", Progress {})
pub live progress = @saved.value
pub live total_stars = levels.sum(level => Int(@progress.stars_for(level.title)))

live saved_shelf = storage.records<Shelved>("shelf")
pub live shelved: Shelf = @saved_shelf.all
pub live is_shelf_loading = @saved_shelf.is_loading
pub live is_shelf_saved = @saved_shelf.is_saved

// Unless the latest read worked, `shelved` may lack a display or its best stars.
pub live is_shelf_read = not @saved_shelf.is_loading and not @saved_shelf.is_unavailable
pub live has_unread_displays = @saved_shelf.is_unavailable or not @saved_shelf.unreadable.is_empty()

// What's on the stall. A display is `unsaved` if it came while the shelf couldn't be read.
pub type Showing =
  | one_of_twelve(index: Int)
  | shelved(key: Text)
  | unsaved(Shelved)
  | draft
  | trial(Display)

live resuming = Showing.one_of_twelve(@progress.place_to_resume(levels))

pub var showing = @resuming
pub var round = Round(level_for(@showing))

pub live is_trial = @showing is :trial(_)

pub live will_go_unsaved = match @showing {
  :unsaved(_) => true
  :shelved(_) | :trial(_) => @saved_shelf.is_unavailable
  :one_of_twelve(_) | :draft => false
}

// A shelved display can be renamed in the middle of its round.
pub live title: Text = if @showing is :shelved(key) and @shelved.get(key) is some(entry) {
  entry.display.title
} else {
  @round.level.title
}

// The aim outlasts a throw and a fresh start, so that a player can correct it a little at a time.
pub var chosen_aim = Aim { girth: :medium, height: 18, strength: 40 }

// While the chosen size has run out, another stands in for it.
pub live aim = Aim { ..@chosen_aim, girth: @round.size_at_hand(@chosen_aim.girth) }

pub live ready_aim: Aim? = if @round.can_throw() { @aim } else { none }

pub live outlook: Forecast? = if @ready_aim is some(aim) {
  forecast(@round.pile, aim)
} else {
  none
}

// The draft isn't played, so behind it there's a round in which nothing happens.
fn level_for(wanted: Showing) -> Level {
  match wanted {
    :one_of_twelve(index) => levels[index]
    :shelved(key) => @shelved[key].level()
    :unsaved(entry) => entry.level()
    :draft => levels[0]
    :trial(display) => display.level("Show me that it can be mended, and you can keep it.", [])
  }
}

pub fn open(wanted: Showing) {
  @round = Round(level_for(wanted))
  @showing = wanted
  if wanted != :draft { set_aim(@chosen_aim) }
  effects.clear()
}

pub fn open_in_view(wanted: Showing) {
  open(wanted)
  Window.scroll_into_view("picture")
}

pub fn start_again() { open(@showing) }

// Returns false, and changes nothing, unless the throws mend the display.
pub fn shelve_and_open(display: Display, throws: [Aim]) -> Bool {
  entry = shelve(@shelved, display, throws) else return false
  key = key_for(@shelved, display)
  if can_save(key) {
    save(key, entry)
    open(:shelved(key))
  } else {
    open(:unsaved(entry))
  }

  true
}

pub fn keep_trial() {
  :trial(display) = copy @showing else return
  if not shelve_and_open(display, copy @round.throws) { panic("a trial plays the same way twice") }
}

fn can_save(key: Str) -> Bool { @is_shelf_read and not @saved_shelf.unreadable.has(key) }

// Saving an entry that hasn't changed could undo what another tab has just done to it.
fn save(key: Str, entry: Shelved) {
  // Nothing is ever saved over what hasn't been read.
  proved require not @saved_shelf.is_loading and not @saved_shelf.is_unavailable
  proved require not @saved_shelf.unreadable.has(key)

  if @shelved.get(key) != entry { @saved_shelf.set(key, entry) }
}

pub fn rename(key: Str, typed: Title) {
  entry = renamed(@shelved, key, typed)
  if entry != @shelved[key] { link_memory.retire(@shelved[key].display) }
  if not can_save(key) { panic("only a display that has been read is listed") }
  save(key, entry)
}

pub fn unshelve(key: Str) {
  if @shelved.get(key) is some(entry) { link_memory.retire(entry.display) }
  @saved_shelf.remove(key)
}

// It may have been removed in another tab.
task leave_what_was_removed {
  run while @showing is :shelved(key) and not @shelved.has(key)

  open(@resuming)
}

// Lines up the next throw of a known solution, which means starting again if the player has left
// it.
pub fn take_hint() {
  if @round.hint() is none { start_again() }
  if @round.hint() is some(hint) { set_aim(hint) }
}

pub fn pick(girth: Girth) {
  if @round.in_basket(girth) > 0 { @chosen_aim.girth = girth }
}

pub fn set_height(height: Int) {
  @chosen_aim.height = height.clamp(0, max_height(@round.pile.stand))
}

pub fn set_strength(strength: Int) { @chosen_aim.strength = strength.clamp(1, 100) }

pub fn hold_at(point: Vector) { @chosen_aim = @chosen_aim.held_at(@round.pile.stand, point) }

pub fn set_aim(wanted: Aim) {
  @chosen_aim = wanted
  set_height(wanted.height)
}

pub fn throw() {
  thrown = copy @aim
  if not @round.throw(thrown) { return }
  sound.twang()

  // Throwing a size that stood in makes it the player's choice.
  @chosen_aim = thrown
}

task play_out {
  run while not @round.pile.is_settled()

  var time = await Window.next_frame(), seconds_owed = 0.0
  loop {
    (now, seconds) = await frames.next(time)
    time = now
    seconds_owed += seconds
    before = copy @round.pile
    while seconds_owed > 0.0 and not @round.pile.is_settled() {
      seconds_owed -= playback.seconds_for_step(@round.pile)
      @round.step()
    }

    effects.show_changes(before, @round.pile)
    if @round.stars() is some(stars) { finish(stars) }
  }
}

fn finish(stars: Stars) {
  if stars >= 2 { effects.celebrate(@round.pile.stand) }
  match @showing {
    :one_of_twelve(index) => @saved.change(it => it.record(levels[index].title, stars))
    :shelved(key) => {
      var entry = copy (@shelved.get(key) else return)
      entry.record(stars)
      if can_save(key) { save(key, entry) }
    }
    :unsaved(_) | :draft | :trial(_) => {}
  }
}
