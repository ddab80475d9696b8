// What a throw will do first. It's found by making the throw on a copy of the pile, and stopping
// just after the first blow, so the rest is left for the player to judge.
import ./aim { Aim }
import ./physics { Contact, steps_per_second }
import ./pile { Pile }
import ./vector { Vector }

const longest_flight = 2 * steps_per_second
const blow_steps = 40

// The thrown tomato's contact with `victim` in one step. Both of them feel the force.
pub data Blow { victim: Int, force: F64 }

// `path` has the thrown tomato's position at each step until it touches another. `blows`
// has every contact that it has with another in the first blow, which can land on several.
pub data Forecast { thrown: Int, path: List<Vector>, blows: List<Blow> }

pub fn forecast(pile: Pile, aim: Aim) -> Forecast? {
  spec is_in_basket = any body in pile.bodies {
    body.whereabouts == :in_basket and body.girth == aim.girth
  }

  claim (result is not none) == (pile.is_settled() and is_in_basket)
  claim if result is some(it) { it.thrown == pile.next_in_basket(aim.girth) }

  var trial = copy pile
  thrown = try trial.throw(aim)
  var path: List<Vector> = [trial.bodies[thrown].position]
  while path.size < longest_flight and trial.bodies[thrown].is_in_play() {
    trial.step()
    if blows_by(thrown, trial.contacts).size > 0 {
      return Forecast { thrown, path, blows: follow_through(edit trial, thrown) }
    }

    path.push(trial.bodies[thrown].position)
  }

  Forecast { thrown, path, blows: [] }
}

fn follow_through(edit trial: Pile, thrown: Int) -> List<Blow> {
  var blows = List<Blow>()
  for _ in 0..blow_steps {
    blows.append(blows_by(thrown, trial.contacts))
    trial.step()
  }

  blows
}

fn blows_by(thrown: Int, contacts: [Contact]) -> List<Blow> {
  // Each of its contacts with another tomato is a blow to that one, and nothing else is.
  claim every contact in contacts {
    if contact.second is not none and contact.touches(thrown) {
      any blow in result { is_blow_of(blow, contact, thrown) }
    }
  }

  claim every blow in result {
    any contact in contacts { is_blow_of(blow, contact, thrown) }
  }

  contacts.filter_map(contact => {
    if contact.touches(thrown) and contact.second is some(second) {
      some(Blow {
        victim: if second == thrown { contact.first } else { second },
        force: contact.force,
      })
    } else {
      none
    }
  })
}

spec fn is_blow_of(blow: Blow, contact: Contact, thrown: Int) -> Bool {
  is_given = contact.first == thrown and contact.second == blow.victim
  is_taken = contact.first == blow.victim and contact.second == thrown
  (is_given or is_taken) and identical(blow.force, contact.force)
}

pub fn Forecast.hardest_blow(self) -> Blow? {
  claim (result is none) == @blows.is_empty()
  claim if result is some(hardest) {
    any blow in @blows { identical(blow, hardest) }
      and every blow in @blows { not (blow.force > hardest.force) }
  }

  @blows.max_by(blow => blow.force)
}

// The most force that a tomato feels in any one of the blows. The thrown one feels them all.
fn Forecast.force_on(self, id: Int) -> F64 {
  spec felt = @blows.filter(blow => id == blow.victim or id == @thrown)
  claim not felt.any(blow => blow.force > result)
  claim result == 0.0 or felt.any(blow => blow.force == result)

  var hardest = 0.0
  for blow in @blows {
    if (id == blow.victim or id == @thrown) and blow.force > hardest { hardest = blow.force }
  }

  hardest
}

// The sound tomatoes that this first blow will bruise.
pub fn Forecast.casualties(self, pile: Pile) -> List<Int> {
  claim every id, tomato in pile.tomatoes {
    result.has(id)
      == (not tomato.is_bruised() and any blow in @blows {
        (id == blow.victim or id == @thrown) and blow.force > F64(tomato.identity.firmness)
      })
  }

  claim every id in result { 0 <= id < pile.tomatoes.size }

  // Each comes once: the hardest hit first, ties in the roll call's order, and the thrown one last.
  claim every later, b in result {
    every a in result[..later] {
      ranks_higher = @force_on(a) > @force_on(b) or (@force_on(a) == @force_on(b) and a < b)
      a != @thrown and (b == @thrown or ranks_higher)
    }
  }

  ids = List.filled_by(pile.tomatoes.size, id => id).filter(id => {
    not pile.tomatoes[id].is_bruised() and @force_on(id) > F64(pile.tomatoes[id].identity.firmness)
  })

  ids.sorted_by(id => (id == @thrown, -@force_on(id)))
}
