// Playing from the keyboard.
import widgets/shortcuts
import ./game
import ./grip

pub table Command | label: Str             | keys: Str {
  higher          | "Aim higher"           | "up"
  lower           | "Aim lower"            | "down"
  harder          | "Pull back further"    | "left"
  softer          | "Ease off"             | "right"
  small           | "Pick a small tomato"  | "1"
  medium          | "Pick a medium tomato" | "2"
  large           | "Pick a large tomato"  | "3"
  throw           | "Throw"                | "t"
  cancel          | "Call off a pull"      | "escape"
  start_again     | "Start again"          | "r"
}

pub live commands = Command.all.map(id => shortcuts.Command { id, label: id.label, keys: id.keys })

var listener = shortcuts.Listener()

pub fn press(event: KeyEvent) {
  command = @listener.press(event, @commands) else return
  match command {
    :higher => game.set_height(game.aim.height + 1)
    :lower => game.set_height(game.aim.height - 1)
    :harder => game.set_strength(game.aim.strength + 1)
    :softer => game.set_strength(game.aim.strength - 1)
    :small => game.pick(:small)
    :medium => game.pick(:medium)
    :large => game.pick(:large)

    // A key that's held down would otherwise empty the basket.
    :throw => if not event.repeat { game.throw() }
    :cancel => grip.cancel()
    :start_again => game.start_again()
  }
}

// A slider that has the focus keeps the arrow keys for itself.
pub fn keep_arrows(event: KeyEvent) {
  if event.key.starts_with("Arrow") { event.stop_propagation() }
}
