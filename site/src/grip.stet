// Drawing the tomato back with a mouse or a finger.
import ./aim { Aim }
import ./camera { Camera }
import ./game
import ./vector { Vector }

// A press that moves less than this many pixels is a tap, which aims but doesn't throw.
const tap_pixels = 6.0

// `offset` goes from the pointer to the tomato's center.
data Grip {
  pointer_id: Int,
  pressed_at: Vector,
  offset: Vector,
  aim_before: Aim,
  has_moved: Bool = false,
}

var grip: Grip? = none

pub live is_held = @grip is not none

pub fn point_of(event: PointerEvent) -> Vector {
  Camera(game.round.pile.stand).point_at(event.x, event.y, event.width)
}

fn is_behind_band(point: Vector) -> Bool { point.x < game.round.pile.stand.band() + 0.6 }

pub fn press(event: PointerEvent) {
  point = point_of(event)
  if @is_held or event.button != 0 or not game.round.can_throw() or not is_behind_band(point) {
    return
  }

  // A tomato that's grabbed by its edge stays where it is, so that small corrections are possible.
  to_center = game.aim.hold(game.round.pile.stand) - point
  offset = if to_center.length() < 1.4 { to_center } else { Vector {} }
  @grip = Grip {
    pointer_id: event.id,
    pressed_at: Vector { x: event.x, y: event.y },
    offset,
    aim_before: game.chosen_aim,
  }

  game.hold_at(point + offset)
}

pub fn move(event: PointerEvent) {
  if edit @grip is some(grip) and grip.pointer_id == event.id {
    if (Vector { x: event.x, y: event.y } - grip.pressed_at).length() > tap_pixels {
      grip.has_moved = true
    }

    game.hold_at(point_of(event) + grip.offset)
  }
}

// Letting go in front of the band calls the throw off.
pub fn release(event: PointerEvent) {
  held = @grip else return
  if held.pointer_id != event.id { return }
  if not is_behind_band(point_of(event)) { return cancel() }
  @grip = none
  if held.has_moved { game.throw() }
}

pub fn cancel() {
  if @grip.take() is some(held) { game.set_aim(held.aim_before) }
}

// A key can make a throw or set out a new display in the middle of a pull, and that ends the pull.
task let_go_when_things_change {
  restart on game.round.throws, game.round.level, game.showing

  @grip = none
}

// A button that's let go in another window may never be reported.
task cancel_on_blur {
  loop {
    await Window.wait_for(["blur"])
    cancel()
  }
}
