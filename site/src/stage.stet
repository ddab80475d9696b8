// The canvas.
import browser
import ./art/pen { Pen }
import ./art/picture { Scene }
import ./camera { Camera }
import ./effects
import ./game
import ./grip
import ./inspector
import ./picture_box { PictureBox }
import ./remarks
import ./replay
import ./vector { Vector }

live scene = if replay.pile is some(pile) {
  Scene { pile, aim: none, forecast: none, mood: :alarmed, sparks: effects.flying }
} else {
  Scene {
    pile: game.round.pile,
    aim: game.ready_aim,
    forecast: game.outlook,
    mood: remarks.mood_in(game.round),
    sparks: effects.flying,
  }
}

pub view Stage() {
  <PictureBox class="picture">
    <Painting
      scene={@scene}
      aria-label="A pyramid of tomatoes on a market stall. The roll call lists each one."
      class.held={grip.is_held}
      on.pointerdown={
        grip.press(event)
        inspect(event)
      }
      on.pointermove={
        grip.move(event)
        inspect(event)
      }
      on.pointerleave={if not event.touch { inspector.point_at(none) }}
      on.pointerup={grip.release(event)}
      on.pointercancel={grip.cancel()}
    />
    <FirstPrompt/>
    if replay.is_playing { <p class="caption">"Slow replay"</p> } else { <inspector.Tag/> }
  </PictureBox>
}

pub view Painting(scene: Scene, ...canvas) {
  var pen: Pen? = none
  var pixel_width = 960

  fn attach(canvas: HTMLCanvasElement) {
    @pen = canvas.get_context("2d").map(context => Pen { context })
    ResizeObserver(_ => {
      @pixel_width = (F64(canvas.client_width) * window.device_pixel_ratio).to_int_clamped(16, 4096)
    }).observe(canvas)
  }

  task paint {
    restart on @pen, @pixel_width, scene

    if @pen is some(pen) {
      pen.resize(@pixel_width)
      picture.draw(pen, scene)
    }
  }

  <canvas role="img" on.mount={attach(element)} ...></canvas>
}

// Until a new player's first throw, a label hangs over the tomato.
view FirstPrompt() {
  if game.total_stars > 0 or not game.round.throws.is_empty() or grip.is_held { return }

  stand = game.round.pile.stand
  spot = Camera(stand).percent_of(game.aim.hold(stand) + Vector { y: 1.3 })

  <p class="prompt" style.left="{spot.x}%" style.top="{spot.y}%">"Pull me back"<br/>"and let go"</p>
}

fn inspect(event: PointerEvent) {
  inspector.point_at(if grip.is_held { none } else { grip.point_of(event) })
}
