// The sights and sounds that go with what happens in the pile.
import ./frames
import ./pile { Pile }
import ./playback { hardest_blow, least_blow }
import ./sound
import ./sparks { Kind, Spark }
import ./stand { Stand }
import ./vector { Vector }

pub var flying = List<Spark>()

pub fn clear() { @flying.clear() }

pub fn show_changes(before: Pile, after: Pile) {
  if hardest_blow(before) <= least_blow < hardest_blow(after) { sound.thud(hardest_blow(after)) }
  for id in before.in_play() {
    position = after.bodies[id].position
    if not after.bodies[id].is_in_play() {
      sound.plop()
      scatter(:dust, Vector { x: position.x, y: max(position.y, -0.6) })
    } else if after.tomatoes[id].is_bruised() and not before.tomatoes[id].is_bruised() {
      sound.squelch()
      scatter(:juice, position)
    }
  }
}

pub fn celebrate(stand: Stand) {
  sound.fanfare()
  scatter(:confetti, Vector { y: stand.mat_top() })
}

fn scatter(kind: Kind, position: Vector) {
  if Window.matches_media("(prefers-reduced-motion: reduce)") { return }
  @flying.append(sparks.burst(kind, position))
}

task fly {
  run while not @flying.is_empty()

  var time = await Window.next_frame()
  loop {
    (now, seconds) = await frames.next(time)
    time = now
    sparks.advance(edit @flying, seconds)
  }
}
