// The part of the world that the canvas shows. It draws back as the pyramids get taller.
import ./stand { Stand }
import ./vector { Vector }

// app.stet passes this on to style.css, which gives the canvas its shape.
pub const aspect_ratio = 1.6

pub data Camera { left: F64, right: F64, bottom: F64, top: F64 }

pub fn Camera.new(stand: Stand) -> Camera {
  (left, right, bottom) = (stand.band() - 6.8, stand.wall() + 0.7, -2.8)
  Camera { left, right, bottom, top: bottom + (right - left) / aspect_ratio }
}

pub fn Camera.width(self) -> F64 { @right - @left }

// The point in the world that's under a pixel, on a canvas that's `width` pixels wide.
pub fn Camera.point_at(self, x: F64, y: F64, width: F64) -> Vector {
  scale = @width() / width
  Vector { x: @left + x * scale, y: @top - y * scale }
}

// How far across and down the canvas a point in the world is.
pub fn Camera.percent_of(self, point: Vector) -> Vector {
  Vector { x: (point.x - @left) / @width(), y: (@top - point.y) / (@top - @bottom) } * 100.0
}
