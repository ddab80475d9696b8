// Plays the physics at a pace that the eye can follow. A blow is over in a fiftieth of a second, so
// it's shown in slow motion, and the last of the settling is hurried along.
import ./physics { steps_per_second }
import ./pile { Pile }
import ./round { Round }

// A contact that's harder than this is a blow, and not just weight.
pub const least_blow = 12.0

// A round, or the bare pile that a replay shows.
pub trait Playable {
  as_pile(self) -> read Pile
  play_step(edit self)
}

pub Round is Playable {
  fn as_pile(self) -> read Pile { @pile }
  fn play_step(edit self) { @step() }
}

pub Pile is Playable {
  fn as_pile(self) -> read Pile { self }
  fn play_step(edit self) { @step() }
}

// Plays on for the time that's owed, and returns true if the throw is over.
pub fn play_frame<T: Playable>(edit played: T, edit seconds_owed: F64) -> Bool {
  // It lasts until the grocer would judge it, since anything may happen before then.
  claim result == (played.as_pile().verdict() is not none)

  while seconds_owed > 0.0 and not played.as_pile().is_settled() {
    seconds_owed -= seconds_for_step(played.as_pile())
    played.play_step()
  }

  played.as_pile().is_settled()
}

// How long the pile's next step should be on the screen for.
fn seconds_for_step(pile: Pile) -> F64 { 1.0 / F64(steps_per_second) / pace(pile) }

fn pace(pile: Pile) -> F64 {
  if greatest_force(pile) > least_blow { return 0.06 }
  if is_nearly_still(pile) { return 5.0 }
  var pace = 3.0
  for body in pile.bodies {
    if not body.is_in_play() { continue }
    speed = body.velocity.length()
    top_speed = if pile.stand.is_on_mat(body.position) { 7.0 } else { 26.0 }
    if speed > 1.0 { pace = min(pace, min(1.0, top_speed / speed)) }
  }

  pace
}

// The greatest force that any two tomatoes have on each other.
pub fn greatest_force(pile: Pile) -> F64 {
  var hardest = 0.0
  for contact in pile.contacts {
    if contact.second is not none { hardest = max(hardest, contact.force) }
  }

  hardest
}

// Nothing can be seen to move, though a tomato may yet topple.
fn is_nearly_still(pile: Pile) -> Bool {
  pile.bodies.all(body => not body.is_in_play() or body.velocity.length() < 0.1)
}
