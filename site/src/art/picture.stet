// Draws the whole picture, from back to front.
import ../aim { Aim }
import ../camera { Camera }
import ../forecast { Forecast }
import ../physics { Contact }
import ../pile { Pile }
import ../sparks { Spark }
import ../vector { Vector }
import ./fruit { Pose }
import ./grocer { Mood }
import ./pen { Pen, at }
import ./scenery
import ./sling

// Anything lighter than this is a touch, and not a load.
const least_drawn_force = 0.05

// All that the picture shows. There's no aim or forecast unless the player can throw.
pub data Scene { pile: Pile, aim: Aim?, forecast: Forecast?, mood: Mood, sparks: List<Spark> }

pub fn draw(pen: Pen, scene: Scene) {
  pile = scene.pile
  camera = Camera(pile.stand)
  pen.look_through(camera)
  scenery.draw_street(pen, camera)
  grocer.draw(pen, pile.stand, scene.mood, sight_in(scene))
  scenery.draw_mat(pen, pile.stand)
  scenery.draw_counter(pen, camera, pile.stand)
  if scene.forecast is some(forecast) { sling.draw_forecast(pen, pile, forecast) }
  sling.draw(pen, camera, pile, scene.aim)
  draw_pile(pen, pile, sight_in(scene))
  scenery.draw_crate(pen, camera, pile.stand)
  for spark in scene.sparks { draw_spark(pen, spark) }
  scenery.draw_awning(pen, camera)
}

// Everyone watches the tomato that's about to be thrown, or else the one that's moving fastest.
fn sight_in(scene: Scene) -> Vector {
  if scene.aim is some(aim) { return aim.hold(scene.pile.stand) }
  moving = scene.pile.bodies.filter(body => body.is_in_play() and body.velocity.length() > 3.0)
  moving.max_by(body => body.velocity.length().ordered_bits())?.position else at(-3.0, -3.0)
}

// The faces go over the lines, so that both can be read.
fn draw_pile(pen: Pen, pile: Pile, sight: Vector) {
  poses = pile.in_play().map(id => (id, pose_of(pile, id)))
  for (id, pose) in poses { fruit.draw_skin(pen, pile.tomatoes[id], pose) }
  for contact in pile.contacts {
    if contact.force > least_drawn_force { draw_force(pen, contact) }
  }

  for (id, pose) in poses { fruit.draw_face(pen, pile.tomatoes[id], pose, sight) }
}

// A tomato turns as if it had rolled away from the mat, so it's always upright on the display.
fn pose_of(pile: Pile, id: Int) -> Pose {
  center = pile.bodies[id].position
  edge = pile.stand.mat_half_width(min(center.y, pile.stand.top_row_y()))
  turn = center.x.clamp(-edge.abs(), edge.abs()) - center.x
  Pose { center, turn, contacts: pile.contacts.filter(contact => contact.touches(id)) }
}

// A line runs through each contact toward the two centers, and stops short of the faces. The
// greater the force, the wider it is. It's white for plain weight, and turns yellow under a blow.
fn draw_force(pen: Pen, contact: Contact) {
  beyond = if contact.second is none { 0.1 } else { 0.42 }
  ends = [contact.point - contact.normal * 0.42, contact.point + contact.normal * beyond]
  width = 0.02 + 0.13 * contact.force.log1p()
  heat = (contact.force / 25.0).clamp(0.0, 1.0)
  pen.line(ends, "#3a100b66", width + 0.06)
  pen.line(ends, "hsl(52 100% {97.0 - 37.0 * heat}%)", width)
}

fn draw_spark(pen: Pen, spark: Spark) {
  size = min(spark.life_left() * 2.0, 1.0)
  match spark.kind {
    :juice => pen.disc(
      spark.position,
      0.15 * size,
      if spark.number % 3 == 0 { "#f7d774" } else { "#c81e12" },
    )
    :dust => pen.disc(spark.position, 0.45 * size, "#fffaf0bb")
    :confetti => {
      turn = F64(spark.number) + spark.age * 7.0
      pen.oval(
        spark.position,
        0.24 * size,
        0.11 * size,
        "hsl({spark.number * 47} 85% 55%)",
        turn: turn,
      )
    }
  }
}
