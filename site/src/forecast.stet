// What a throw will do first. It's found by making the throw on a copy of the pile, and stopping
// just after the first blow, so the rest is left for the player to judge.
import ./aim { Aim }
import ./physics { Contact, steps_per_second }
import ./pile { Pile }
import ./vector { Vector }

const longest_flight = 2 * steps_per_second
const blow_steps = 40

// `victim` is the tomato that's hit hardest.
pub data Blow { victim: Int, force: F64 }

// `path` has the thrown tomato's position at each step until it touches another.
pub data Forecast { thrown: Int, path: List<Vector>, blow: Blow? }

pub fn forecast(pile: Pile, aim: Aim) -> Forecast? {
  var trial = copy pile
  thrown = try trial.throw(aim)
  var path: List<Vector> = [trial.bodies[thrown].position]
  while path.size < longest_flight and trial.bodies[thrown].is_in_play() {
    trial.step()
    if blows_by(thrown, trial.contacts).size > 0 {
      return Forecast { thrown, path, blow: follow_through(edit trial, thrown) }
    }

    path.push(trial.bodies[thrown].position)
  }

  Forecast { thrown, path, blow: none }
}

fn follow_through(edit trial: Pile, thrown: Int) -> Blow? {
  var blows = List<Blow>()
  for _ in 0..blow_steps {
    blows.append(blows_by(thrown, trial.contacts))
    trial.step()
  }

  blows.max_by(blow => blow.force.ordered_bits())
}

fn blows_by(thrown: Int, contacts: [Contact]) -> List<Blow> {
  contacts.filter_map(contact => {
    if contact.touches(thrown) and contact.second is some(second) {
      some(Blow {
        victim: if second == thrown { contact.first } else { second },
        force: contact.force,
      })
    } else {
      none
    }
  })
}

// The sound tomatoes that this first blow will bruise.
pub fn Forecast.casualties(self, pile: Pile) -> List<Int> {
  blow = @blow else return []
  [blow.victim, @thrown].filter(id => {
    not pile.tomatoes[id].is_bruised() and blow.force > F64(pile.tomatoes[id].identity.firmness)
  })
}
