// The market street and the stall, none of which moves.
import browser
import ../camera { Camera }
import ../stand { Stand, ridge_radius }
import ./pen { Pen, at }

const house_colors: List<Text> = ["#f0cfa6", "#e9bfa4", "#f3dcb4", "#d9cdb0", "#eec6b0"]
const wood = "#b9824a"
const dark_wood = "#7c4f28"

pub fn draw_street(pen: Pen, camera: Camera) {
  sky = pen.context.create_linear_gradient(0, camera.top, 0, 2)
  sky.add_color_stop(0, "#a9d8e6")
  sky.add_color_stop(1, "#fdf1d6")
  pen.context.fill_style = sky
  pen.context.fill_rect(camera.left, camera.bottom, camera.width(), camera.top - camera.bottom)
  for index in 0..8 { draw_house(pen, index) }
}

fn draw_house(pen: Pen, index: Int) {
  (left, floors) = (F64(index) * 4.1 - 19.0, 2 + index * 5 % 3)
  height = 1.2 + F64(floors) * 1.7
  pen.box(at(left, -3.0), 4.12, height + 3.0, house_colors[index % house_colors.size])
  pen.polygon(
    [at(left - 0.1, height), at(left + 2.05, height + 1.2), at(left + 4.2, height)],
    "#dfac94",
  )
  for floor in 0..floors {
    for across in [0.8, 2.5] {
      pen.box(at(left + across, 1.2 + F64(floor) * 1.7), 0.8, 1.05, "#fff8e699", rounding: 0.15)
    }
  }
}

// The mat covers exactly the part of the world in which the physics has it drag.
pub fn draw_mat(pen: Pen, stand: Stand) {
  (top, foot, head) =
    (stand.mat_top(), stand.mat_half_width(0.0), stand.mat_half_width(stand.mat_top()))
  outline = [at(-foot, 0.0), at(-head, top), at(head, top), at(foot, 0.0)]
  pen.line(outline, "#2c5e34", 0.45)
  pen.polygon(outline, "#3c7a42")
  for index in 0..stand.rows * stand.rows * 14 {
    y = (F64(index) * 0.618034).floor_mod(1.0) * (top - 0.4)
    x = ((F64(index) * 0.754878).floor_mod(1.0) * 2.0 - 1.0) * (stand.mat_half_width(y) - 0.3)
    pen.line([at(x, y), at(x + 0.07, y + 0.28)], "#58994f", 0.06)
  }

  for place in stand.places() {
    pen.ring(stand.center_of(place), 0.8, "#e9f7d0aa", 0.07, dash: 0.21)
  }
}

pub fn draw_counter(pen: Pen, camera: Camera, stand: Stand) {
  for index in 0..=stand.rows { pen.disc(stand.ridge(index), ridge_radius, "#d9c8a2") }
  length = stand.counter_end() - camera.left
  pen.box(at(camera.left, camera.bottom), length, -camera.bottom, wood)
  for plank in 0..20 {
    x = stand.counter_end() - F64(plank) * 1.6
    pen.line([at(x, 0.0), at(x, camera.bottom)], "#00000022", 0.06)
  }

  pen.box(at(camera.left, -0.8), length, 0.3, "#00000026")
  pen.box(at(camera.left, -0.55), length, 0.55, "#d9a567")
  pen.placed(at(0.0, -1.65), 0.02, 1.0, () => {
    pen.box(at(-3.0, -0.8), 6.0, 1.6, dark_wood, rounding: 0.15)
    pen.box(at(-2.85, -0.65), 5.7, 1.3, "#2b3530", rounding: 0.08)
    pen.write("Please don't touch", at(0.0, 0.0), 0.52, "#f6f1e1")
  })
}

// This goes in front of the tomatoes, which drop out of sight behind it.
pub fn draw_crate(pen: Pen, camera: Camera, stand: Stand) {
  (left, width) = (stand.counter_end(), stand.wall() - stand.counter_end())
  pen.box(at(left, camera.bottom), width, 2.1, dark_wood)
  for slat in 0..3 {
    pen.box(at(left + 0.05, -1.4 - F64(slat) * 0.76), width - 0.1, 0.68, "#e2bd85", rounding: 0.06)
  }

  pen.write("FOR SAUCE", at(left + width / 2.0, -1.84), 0.54, "#a2331f")
  pen.box(at(stand.wall(), camera.bottom), 1.0, camera.top - camera.bottom, dark_wood)
  pen.box(at(stand.wall(), camera.bottom), 0.18, camera.top - camera.bottom, wood)
}

pub fn draw_awning(pen: Pen, camera: Camera) {
  stripes = 16
  (width, hem) = (camera.width() / F64(stripes), camera.top - 0.9)
  for stripe in 0..stripes {
    left = camera.left + F64(stripe) * width
    color = if stripe % 2 == 0 { "#d23c2a" } else { "#fff6e4" }
    pen.oval(at(left + width / 2.0, hem - 0.14), width / 2.0, 0.6, "#00000020")
    pen.oval(at(left + width / 2.0, hem), width / 2.0, 0.6, color)
    pen.box(at(left, hem), width + 0.02, 1.0, color)
  }
}
