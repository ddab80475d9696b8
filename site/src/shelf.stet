// The rules for the displays that a player has kept or been sent.
import json { Json }
import unicode
import ./aim { Aim, max_height }
import ./display { Display, Flaw, Title }
import ./level { Level }
import ./round { Round, Stars }

const advice = "I didn't stack this one, but I've seen it mended, so I'm not taking it apart."

// Other files can't make or change one, so `shelve` is the only way onto the shelf.
pub type Shelved {
  pub readonly display: Display,
  pub readonly solution: List<Aim>,
  pub readonly stars: Stars,
  pub readonly position: Int,
}
  claim every method {
    @display == old @display and @solution == old @solution and @position == old @position
  }

  claim every method { @stars >= old @stars }

pub Shelved is Json

// Each display is saved by itself under its key, so saving one can't disturb another. It keeps that
// key when it's renamed, which is how every tab knows that it's still the same one.
pub type Shelf = Map<Text, Shelved>

fn first_choice_of_key(display: Display) -> Text { json.encode(display) }

// Two displays ask for the same key exactly when title, places and basket all match, so two tabs
// that shelve at the same moment agree on whether there's one or two.
pub proof fn keys_tell_displays_apart(a: Display, b: Display) {
  claim if first_choice_of_key(a) == first_choice_of_key(b) {
    json.try_decode<Display>(first_choice_of_key(a)) == a
      and a.title == b.title
      and a.rows == b.rows
      and a.basket == b.basket
  }

  claim if a == b { first_choice_of_key(a) == first_choice_of_key(b) }
}

// The key that this display has on the shelf, or else a free one.
pub fn key_for(shelf: Shelf, display: Display) -> Text {
  claim shelf.has(result) == any _, entry in shelf { entry.display == display }
  claim shelf.has(result)
    or shelf.has(first_choice_of_key(display))
    or result == first_choice_of_key(display)

  // Shelving one display never saves over another, even one that once had its title.
  claim if shelf.get(result) is some(entry) { entry.display == display }

  for key, entry in shelf {
    if entry.display == display { return key }
  }

  var free = first_choice_of_key(display)
  while shelf.has(free) { free.add("+") }
  free
}

// Why a display can't have a title.
pub type Refusal = untitled | already_shelved

pub fn Refusal.message(self) -> Text {
  match self {
    :untitled => Flaw.untitled.message()
    :already_shelved => "You already have this display under that title."
  }
}

pub fn Shelved.level(self) -> Level { @display.level(advice, @solution) }

pub fn Shelved.record(edit self, stars: Stars) {
  claim @stars == max(old @stars, stars)

  @stars = max(@stars, stars)
}

// Plays a round by its hints. There's none if a player couldn't make one of the throws.
fn play_by_hints(level: Level) -> Round? {
  claim if result is some(round) { round.level == level and round.throws == level.solution }
  claim if result is not none {
    every aim in level.solution { aim.height <= max_height(level.stand()) }
  }

  var round = Round(level)
  while round.hint() is some(aim) {
    if aim.height > max_height(level.stand()) or not round.throw(aim) { return none }
    while not round.pile.is_settled() { round.step() }
  }

  round
}

// It passes the rules for building, and its hints mend it in par.
fn Shelved.can_be_mended(self) -> Bool {
  @display.flaw() is none and play_by_hints(@level())?.stars() == some(3)
}

// What to save under this display's key. There's nothing unless the throws mend it.
pub fn shelve(shelf: Shelf, display: Display, throws: [Aim]) -> Shelved? {
  claim (result is not none)
    == (display.flaw() is none and play_by_hints(display.level(advice, throws))?.stars() == some(3))

  // A new one comes last, with no stars.
  claim if result is some(entry) and not shelf.has(key_for(shelf, display)) {
    entry.display == display
      and entry.solution == throws
      and entry.stars == 0
      and every _, other in shelf { other.position < entry.position }
  }

  // One that's there keeps its stars and position, and takes the solution only if that's shorter.
  claim if result is some(entry) and shelf.get(key_for(shelf, display)) is some(before) {
    entry.stars == before.stars
      and entry.position == before.position
      and entry.solution
        == if throws.size < before.solution.size { throws } else { before.solution }
  }

  // Nobody is ever given a display that can't be mended.
  claim if result is some(entry) and every _, other in shelf { other.can_be_mended() } {
    entry.can_be_mended()
  }

  offered = Shelved { display, solution: throws, stars: 0, position: next_position(shelf) }
  if not offered.can_be_mended() { return none }
  before = shelf.get(key_for(shelf, display)) else return offered
  if throws.size >= before.solution.size { return before }
  Shelved { ..offered, stars: before.stars, position: before.position }
}

fn next_position(shelf: Shelf) -> Int {
  var next = 0
  for _, entry in shelf { next = max(next, entry.position + 1) }
  next
}

// What to save under this key, to give its display the title that was typed.
pub fn renamed(shelf: Shelf, key: Str, typed: Title) -> Shelved fails Refusal {
  require shelf.has(key)

  spec before = shelf[key]
  spec title = unicode.trim(typed)
  spec has_twin = any _, other in shelf {
    other.display.title == title
      and other.display.rows == before.display.rows
      and other.display.basket == before.display.basket
  }

  claim fails == (title.is_empty() or (title != before.display.title and has_twin))
  claim if succeeds { result.display.title == title }

  // It's the same puzzle, with the same stars and position.
  claim if succeeds {
    result.display.rows == before.display.rows
      and result.display.basket == before.display.basket
      and result.solution == before.solution
      and result.stars == before.stars
      and result.position == before.position
  }

  // It never becomes the same as another, and still passes the rules for building.
  claim if succeeds and result != before {
    every _, other in shelf { other.display != result.display }
  }

  claim if succeeds and before.display.flaw() is none { result.display.flaw() is none }

  entry = shelf[key]
  display = Display { ..entry.display, title: typed }.trimmed()
  if display.flaw() == :untitled { fail Refusal.untitled }
  if display != entry.display and shelf.has(key_for(shelf, display)) {
    fail Refusal.already_shelved
  }

  Shelved { ..entry, display }
}

// Two tabs may shelve at the same moment, and then the keys decide, so that both agree.
pub fn oldest_first(shelf: Shelf) -> List<(Text, Shelved)> {
  claim is_permutation(result, shelf.map((key, entry) => (key, entry)))
  claim every later in 1..result.size { result[later - 1].1.position <= result[later].1.position }

  shelf.map((key, entry) => (key, entry)).sorted_by(((key, entry)) => (entry.position, key[..]))
}
