// The elastic band, and the tomato that's drawn back against it.
import ../aim { Aim }
import ../camera { Camera }
import ../forecast { Forecast }
import ../pile { Pile }
import ../vector { Vector }
import ./fruit { Pose }
import ./pen { Pen, at }

const band_color = "#34508c"

pub fn draw(pen: Pen, camera: Camera, pile: Pile, ready_aim: Aim?) {
  if ready_aim is some(aim) and pile.next_in_basket(aim.girth) is some(id) {
    pose = Pose { center: aim.hold(pile.stand) }
    draw_band(pen, camera, pile.stand.band(), wrap_around(pose.center, aim.girth.radius))
    fruit.draw_skin(pen, pile.tomatoes[id], pose)
    fruit.draw_face(pen, pile.tomatoes[id], pose, at(0.0, pose.center.y))
  } else {
    draw_band(pen, camera, pile.stand.band(), [])
  }
}

// The band is strung from the counter to the awning.
fn draw_band(pen: Pen, camera: Camera, x: F64, bend: [Vector]) {
  foot = at(x, -0.25)
  pen.line([foot] + bend + [at(x, camera.top)], band_color, 0.13)
  pen.disc(foot, 0.2, "#5b5f66")
  pen.disc(foot, 0.08, "#d5d8dc")
}

fn wrap_around(center: Vector, radius: F64) -> List<Vector> {
  List.filled_by(9, index => {
    angle = (F64(index) - 4.0) * 0.25
    center + at(-angle.cos(), angle.sin()) * (radius + 0.08)
  })
}

// A dotted line leads to a ring where the tomato will first touch. They're red if it will bruise.
pub fn draw_forecast(pen: Pen, pile: Pile, forecast: Forecast) {
  color = if forecast.casualties(pile).is_empty() { band_color } else { "#d0021b" }
  radius = pile.bodies[forecast.thrown].girth.radius
  var last = forecast.path[0]
  for position in forecast.path {
    if (position - last).length() < 0.5 { continue }
    last = position
    pen.disc(position, 0.11, "#ffffffcc")
    pen.disc(position, 0.075, color)
  }

  if not forecast.blows.is_empty() {
    landing = forecast.path[forecast.path.size - 1]
    pen.disc(landing, radius, "#ffffff66")
    pen.ring(landing, radius, color, 0.07, dash: 0.2)
  }
}
