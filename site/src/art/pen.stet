// Simple shapes, in the world's units.
import browser
import math { tau }
import ../camera { Camera, aspect_ratio }
import ../vector { Vector }

pub data Pen { context: CanvasRenderingContext2D }

pub fn at(x: F64, y: F64) -> Vector { Vector { x, y } }

pub fn Pen.resize(self, pixel_width: Int) {
  if @context.canvas.width == pixel_width { return }
  @context.canvas.width = pixel_width
  @context.canvas.height = (F64(pixel_width) / aspect_ratio).round()
}

pub fn Pen.look_through(self, camera: Camera) {
  scale = F64(@context.canvas.width) / camera.width()
  @context.set_transform(scale, 0, 0, -scale, -camera.left * scale, camera.top * scale)
  @context.line_cap = :round
  @context.line_join = :round
}

// Runs `draw` with the origin at `origin`, turned counterclockwise and scaled.
pub fn Pen.placed(self, origin: Vector, turn: F64, scale: F64, draw: fn()) {
  @context.save()
  @context.translate(origin.x, origin.y)
  @context.rotate(turn)
  @context.scale(scale, scale)
  draw()
  @context.restore()
}

pub fn Pen.fill(self, color: Str) {
  @context.fill_style = color
  @context.fill()
}

pub fn Pen.stroke(self, color: Str, width: F64) {
  @context.stroke_style = color
  @context.line_width = width
  @context.stroke()
}

pub fn Pen.trace(self, points: [Vector]) {
  @context.begin_path()
  for point in points { @context.line_to(point.x, point.y) }
}

pub fn Pen.polygon(self, points: [Vector], color: Str) {
  @trace(points)
  @fill(color)
}

pub fn Pen.line(self, points: [Vector], color: Str, width: F64) {
  @trace(points)
  @stroke(color, width)
}

pub fn Pen.curve(self, from: Vector, toward: Vector, to: Vector, color: Str, width: F64) {
  @trace([from])
  @context.quadratic_curve_to(toward.x, toward.y, to.x, to.y)
  @stroke(color, width)
}

pub fn Pen.oval(self, center: Vector, across: F64, up: F64, color: Str, turn: F64 = 0.0) {
  @context.begin_path()
  @context.ellipse(center.x, center.y, across, up, turn, 0, tau)
  @fill(color)
}

pub fn Pen.disc(self, center: Vector, radius: F64, color: Str) {
  @oval(center, radius, radius, color)
}

pub fn Pen.ring(self, center: Vector, radius: F64, color: Str, width: F64, dash: F64 = 0.0) {
  @context.begin_path()
  @context.arc(center.x, center.y, radius, 0, tau)
  @context.set_line_dash([dash, dash])
  @stroke(color, width)
  @context.set_line_dash([0.0, 0.0])
}

// `corner` is the bottom left one.
pub fn Pen.box(self, corner: Vector, width: F64, height: F64, color: Str, rounding: F64 = 0.0) {
  @context.begin_path()
  @context.round_rect(corner.x, corner.y, width, height, rounding)
  @fill(color)
}

// Browsers won't draw a font that's under a pixel high, so this draws a large one and shrinks it.
pub fn Pen.write(self, text: Str, center: Vector, height: F64, color: Str) {
  @placed(center, 0.0, height / 40.0, () => {
    @context.scale(1, -1)
    @context.font = "bold 40px Georgia, serif"
    @context.text_align = :center
    @context.text_baseline = :middle
    @context.fill_style = color
    @context.fill_text(text, 0, 0)
  })
}
