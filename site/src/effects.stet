// The sights and sounds that go with what happens in the pile.
import ./frames
import ./pile { Pile }
import ./playback { greatest_force, least_blow }
import ./sound
import ./sparks { Kind, Spark }
import ./stand { Stand }
import ./vector { Vector }

pub var flying = List<Spark>()

pub fn clear() { @flying.clear() }

pub fn show_changes(before: Pile, after: Pile) {
  if greatest_force(before) <= least_blow < greatest_force(after) {
    sound.thud(greatest_force(after))
  }

  for id in before.in_play() {
    position = after.bodies[id].position
    if not after.bodies[id].is_in_play() {
      sound.plop()
      scatter(:dust, Vector { x: position.x, y: max(position.y, -0.6) })
    } else if after.tomatoes[id].is_bruised() and not before.tomatoes[id].is_bruised() {
      sound.squelch()
      scatter(:juice, position)
    }
  }
}

pub fn celebrate(stand: Stand) {
  sound.fanfare()
  scatter(:confetti, Vector { y: stand.mat_top() })
}

fn scatter(kind: Kind, position: Vector) {
  if Window.matches_media("(prefers-reduced-motion: reduce)") { return }
  @flying.append(sparks.burst(kind, position))
}

task fly {
  run while not @flying.is_empty()

  await frames.for_each(seconds => sparks.advance(edit @flying, seconds))
}
