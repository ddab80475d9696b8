// How a player's aim becomes a throw. An aim is in whole steps, so a throw can be repeated exactly.
import json { Json }
import ./physics { Body, gravity }
import ./stand { Stand }
import ./tomato { Girth }
import ./vector { Vector }

pub type Height = Int where 0 <= it <= 120
pub type Strength = Int where 1 <= it <= 100

// At a height of 0, the tomato is rolled along the counter.
pub data Aim { girth: Girth, height: Height, strength: Strength }
pub Aim is Json

const lowest_y = 1.1
const height_step = 0.1
const shortest_pull = 0.5
const pull_step = 0.045

// A little over the top of the pyramid is as high as it's worth aiming.
pub fn max_height(stand: Stand) -> Height {
  ((stand.top_row_y() + 2.0 - lowest_y) / height_step).to_int_clamped(0, 120)
}

// Where the tomato is held, behind the band.
pub fn Aim.hold(self, stand: Stand) -> Vector {
  y = if @height == 0 { @girth.radius } else { lowest_y + F64(@height) * height_step }
  Vector { x: stand.band() - shortest_pull - F64(@strength) * pull_step, y }
}

// The aim that holds the tomato as near to `point` as it can.
pub fn Aim.held_at(self, stand: Stand, point: Vector) -> Aim {
  height = ((point.y - lowest_y) / height_step).round().to_int_clamped(0, max_height(stand))
  strength = ((stand.band() - shortest_pull - point.x) / pull_step).round().to_int_clamped(1, 100)
  Aim { girth: @girth, height, strength }
}

// The tomato as it's let go. Its arc comes back down to the height that it was held at just as it
// reaches the pyramid, so a gentle throw is a lob and a hard one is nearly flat.
pub fn Aim.launch(self, stand: Stand) -> Body {
  claim result.girth == @girth and result.is_in_play()

  position = @hold(stand)
  strength = F64(@strength)
  speed = 14.0 + 0.55 * strength + 0.006 * strength * strength
  distance = stand.flank(min(position.y, stand.top_row_y())) - 1.5 - position.x
  lift = if @height == 0 { 0.0 } else { gravity * distance / speed / 2.0 }
  Body { girth: @girth, whereabouts: :in_play, position, velocity: Vector { x: speed, y: lift } }
}
