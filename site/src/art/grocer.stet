// The grocer, who stands behind the sauce crate and watches.
import ../stand { Stand }
import ../vector { Vector }
import ./pen { Pen, at }

pub table Mood | brow_lift: F64 | brow_slant: F64 {
  watchful     | 0.0            | 0.04
  alarmed      | 0.2            | -0.1
  cross        | -0.06          | 0.17
  delighted    | 0.14           | -0.04
}

const skin = "#eeb48a"
const hair = "#54463e"
const shirt = "#fbf7ee"
const apron = "#33658a"

pub fn draw(pen: Pen, stand: Stand, mood: Mood, sight: Vector) {
  head = at(stand.counter_end() + 2.2, 4.6 + F64(stand.rows) * 0.45)
  offset = sight - head
  pen.placed(head, 0.0, 1.0, () => {
    draw_body(pen, mood)
    draw_head(pen, mood)
    draw_eyes(pen, mood, offset * (0.1 / max(offset.length(), 1.0)))
  })
}

fn draw_body(pen: Pen, mood: Mood) {
  pen.box(at(-1.85, -12.0), 3.7, 10.8, shirt, rounding: 1.3)
  pen.polygon(
    [at(-1.0, -2.3), at(1.0, -2.3), at(1.9, -5.0), at(1.9, -12.0), at(-1.9, -12.0), at(-1.9, -5.0)],
    apron,
  )
  pen.box(at(-0.9, -6.4), 1.8, 1.1, "#284f6d", rounding: 0.2)
  for side in [-1.0, 1.0] {
    pen.line([at(0.85 * side, -2.4), at(0.7 * side, -1.3)], apron, 0.22)
    (elbow, hand) = match mood {
      :alarmed => (at(1.75 * side, -2.8), at(1.35 * side, -0.6))
      :delighted => (at(1.85 * side, -1.2), at(1.85 * side, 0.9))
      :watchful | :cross => (at(1.7 * side, -3.5), at(-0.7 * side, -3.3 + 0.2 * side))
    }

    pen.line([at(1.45 * side, -2.0), elbow], "#e6dfd0", 0.85)
    pen.line([elbow, hand], "#d99a70", 0.7)
    pen.line([elbow, hand], skin, 0.6)
    pen.disc(hand, 0.4, skin)
  }
}

fn draw_head(pen: Pen, mood: Mood) {
  for side in [-1.0, 1.0] { pen.disc(at(1.3 * side, 0.0), 0.28, "#e2a277") }
  pen.oval(at(0.0, 0.0), 1.3, 1.45, if mood == :cross { "#ec9878" } else { skin })
  pen.oval(at(0.1, 1.28), 1.4, 0.55, "#6d7a55", turn: -0.06)
  pen.oval(at(-0.45, 1.0), 1.3, 0.2, "#535e40", turn: 0.04)
  match mood {
    :watchful => pen.line([at(-0.2, -0.95), at(0.2, -0.95)], "#8a3b2b", 0.08)
    :cross => pen.curve(at(-0.35, -1.08), at(0.0, -0.8), at(0.35, -1.08), "#8a3b2b", 0.1)
    :alarmed => pen.oval(at(0.0, -0.95), 0.22, 0.3, "#6b2118")
    :delighted => pen.oval(at(0.0, -0.8), 0.48, 0.38, "#6b2118")
  }

  for side in [-1.0, 1.0] {
    pen.disc(at(0.85 * side, -0.2), 0.24, "#e5705555")
    pen.oval(at(0.44 * side, -0.58), 0.54, 0.22, hair, turn: -0.25 * side)
  }

  pen.oval(at(0.0, -0.22), 0.3, 0.25, "#dd8868")
}

fn draw_eyes(pen: Pen, mood: Mood, glance: Vector) {
  for side in [-1.0, 1.0] {
    eye = at(0.48 * side, 0.22)
    if mood == :delighted {
      pen.curve(eye - at(0.2, 0.0), eye + at(0.0, 0.25), eye + at(0.2, 0.0), hair, 0.09)
    } else {
      pen.oval(eye, 0.22, 0.2 + mood.brow_lift / 2.0, "#fff")
      pen.disc(eye + glance, 0.1, "#2b211c")
    }

    (brow, slope) = (eye + at(0.0, 0.32 + mood.brow_lift), at(0.24 * side, mood.brow_slant))
    pen.line([brow - slope, brow + slope], hair, 0.15)
  }
}
