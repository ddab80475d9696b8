// How a tomato looks. Its color shows its firmness, and it's flattened wherever it's pressed.
import browser
import math { tau }
import ../physics { Contact }
import ../tomato { Tomato }
import ../vector { Vector }
import ./pen { Pen, at }

const outline_points = 40
const ink = "#3a100b"

// `contacts` are those that touch this tomato.
pub data Pose { center: Vector, turn: F64 = 0.0, contacts: List<Contact> = [] }

pub fn draw_skin(pen: Pen, tomato: Tomato, pose: Pose) {
  (center, radius) = (pose.center, tomato.identity.girth.radius)
  shine = center + at(-0.35, 0.4) * radius
  skin = pen.context.create_radial_gradient(shine.x, shine.y, 0, center.x, center.y, radius * 1.1)
  skin.add_color_stop(0, skin_color(tomato, 12.0))
  skin.add_color_stop(0.6, skin_color(tomato, 0.0))
  skin.add_color_stop(1, skin_color(tomato, -11.0))
  pen.trace(List.filled_by(outline_points, index => outline_point(pose, radius, index)))
  pen.context.close_path()
  pen.context.fill_style = skin
  pen.context.fill()
  pen.stroke(skin_color(tomato, -20.0), 0.05)
  pen.oval(center + at(-0.52, 0.5) * radius, 0.2 * radius, 0.09 * radius, "#ffffff88", turn: 0.8)
  pen.placed(center, pose.turn, radius, () => {
    if tomato.is_bruised() { draw_blotches(pen) }
    draw_leaves(pen, if tomato.is_bruised() { "#6b6a35" } else { "#3f9638" })
  })
}

// Soft fruit is a deep crimson, and firm fruit is nearly orange.
fn skin_color(tomato: Tomato, lighter: F64) -> Text {
  if tomato.is_bruised() { return "hsl(20 30% {45.0 + lighter}%)" }
  firm = ((F64(tomato.identity.firmness) - 70.0) / 190.0).clamp(0.0, 1.0)
  hue = 342.0 + 36.0 * firm
  "hsl({hue} {70.0 + 22.0 * firm}% {32.0 + 26.0 * firm + lighter}%)"
}

fn outline_point(pose: Pose, radius: F64, index: Int) -> Vector {
  angle = tau * F64(index) / F64(outline_points)
  direction = at(angle.cos(), angle.sin())
  var reach = radius * 1.02
  for contact in pose.contacts {
    offset = contact.point - pose.center
    facing = direction.dot(offset)
    if facing > 0.0 { reach = min(reach, offset.dot(offset) / facing) }
  }

  pose.center + direction * reach
}

fn draw_blotches(pen: Pen) {
  pen.oval(at(0.5, -0.32), 0.3, 0.42, "#43244acc", turn: -0.5)
  pen.oval(at(0.52, -0.34), 0.15, 0.24, "#2a1430cc", turn: -0.5)
  pen.oval(at(-0.5, -0.45), 0.26, 0.17, "#43244aaa", turn: -0.7)
  pen.disc(at(0.5, 0.48), 0.14, "#43244aaa")
}

fn draw_leaves(pen: Pen, color: Str) {
  stalk = at(0.0, 0.8)
  for tip in [at(-0.55, 0.74), at(-0.3, 0.46), at(0.06, 0.42), at(0.38, 0.5), at(0.56, 0.78)] {
    along = tip - stalk
    (middle, aside) = (stalk + along * 0.4, at(-along.y, along.x) * 0.22)
    pen.polygon([stalk, middle + aside, tip, middle - aside], color)
  }

  pen.curve(stalk, at(0.0, 0.98), at(0.12, 1.05), "#2d6a29", 0.12)
}

// A tomato watches `sight`, and winces while it's hit.
pub fn draw_face(pen: Pen, tomato: Tomato, pose: Pose, sight: Vector) {
  is_wincing = pose.contacts.any(it => it.force > F64(tomato.identity.firmness) * 0.15)
  offset = sight - pose.center
  glance = offset * (0.06 / max(offset.length(), 1.0))
  pen.placed(pose.center, pose.turn, tomato.identity.girth.radius, () => {
    for side in [-1.0, 1.0] {
      eye = at(0.27 * side, 0.08)
      if tomato.is_bruised() {
        pen.line([eye + at(-0.1, -0.1), eye + at(0.1, 0.1)], ink, 0.07)
        pen.line([eye + at(-0.1, 0.1), eye + at(0.1, -0.1)], ink, 0.07)
      } else if is_wincing {
        pen.line(
          [eye + at(0.1 * side, 0.1), eye - at(0.1 * side, 0.0), eye + at(0.1 * side, -0.1)],
          ink,
          0.07,
        )
      } else {
        pen.oval(eye, 0.15, 0.17, "#fffaf0")
        pen.disc(eye + glance, 0.085, ink)
      }
    }

    if is_wincing {
      pen.oval(at(0.0, -0.3), 0.12, 0.15, ink)
    } else {
      smile = if tomato.is_bruised() { 0.16 } else { -0.16 }
      pen.curve(at(-0.16, -0.28), at(0.0, -0.28 + smile), at(0.16, -0.28), ink, 0.06)
    }
  })
}
