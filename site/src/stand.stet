// The grocer's stand: a counter, a ridged tray on it, and a grass mat that the pyramid leans on.
// The counter's top is at y = 0, and the pyramid's middle is at x = 0.
import ./vector { Vector }

pub const column_width = 2.02
pub const row_height = 1.72
const bottom_row_y = 1.05

// Each ridge of the tray is the top of a circle that's sunk in the counter.
pub const ridge_radius = 1.0
const ridge_height = 0.35

// How far the mat reaches to the side of the outermost places, and above the top one.
const mat_margin = 1.1

pub type RowCount = Int where 1 <= it <= 6

// Rows count from the bottom, and columns from the left.
pub data Place { row: Int, column: Int }

pub fn Place.label(self) -> Text { "Row {@row + 1}, place {@column + 1}" }

pub data Stand { rows: RowCount }

pub fn Stand.half_width(self) -> F64 { F64(@rows) * column_width / 2.0 }
pub fn Stand.top_row_y(self) -> F64 { bottom_row_y + F64(@rows - 1) * row_height }
pub fn Stand.mat_top(self) -> F64 { @top_row_y() + mat_margin }

// Whatever leaves on the right drops between the counter and the wall, into the sauce crate.
pub fn Stand.counter_end(self) -> F64 { @half_width() + 1.0 }
pub fn Stand.wall(self) -> F64 { @half_width() + 5.4 }

// Throws are made from behind a band that's strung up here.
pub fn Stand.band(self) -> F64 { -@half_width() - 4.2 }

pub fn Stand.ridge(self, index: Int) -> Vector {
  Vector { x: F64(index) * column_width - @half_width(), y: ridge_height - ridge_radius }
}

pub spec fn Stand.has(self, place: Place) -> Bool {
  0 <= place.row and 0 <= place.column < @rows - place.row
}

pub fn Stand.places(self) -> List<Place> {
  claim every place: Place { result.has(place) == @has(place) }

  var places = List<Place>()
  for row in 0..@rows {
    for column in 0..@rows - row { places.push(Place { row, column }) }
  }

  places
}

pub fn Stand.center_of(self, place: Place) -> Vector {
  y = bottom_row_y + F64(place.row) * row_height
  Vector { x: @flank(y) + F64(place.column) * column_width, y }
}

// The x of the line that runs through the leftmost place of each row.
pub fn Stand.flank(self, y: F64) -> F64 {
  (1.0 + (y - bottom_row_y) / row_height) * column_width / 2.0 - @half_width()
}

pub fn Stand.mat_half_width(self, y: F64) -> F64 { mat_margin - @flank(y) }

pub fn Stand.is_on_mat(self, position: Vector) -> Bool {
  position.y < @mat_top() and position.x.abs() < @mat_half_width(position.y)
}

pub fn Stand.is_over_tray(self, position: Vector) -> Bool { position.x.abs() < @half_width() }

// The place that a tomato at this position fills, if any. It's never more than one.
pub fn Stand.place_at(self, position: Vector) -> Place? {
  claim if result is some(place) { 0 <= place.row and 0 <= place.column < @rows - place.row }

  // It's never much more than half a row or column from that place, and any nearer is enough.
  claim if result is some(place) { is_within(position, @center_of(place), 0.501) }
  claim every row in 0..@rows {
    every column in 0..@rows - row {
      if is_within(position, @center_of(Place { row, column }), 0.499) {
        result == Place { row, column }
      }
    }
  }

  // Rounding errors are far too small to move a tomato to another place.
  prove every row in 0..@rows {
    every column in 0..@rows - row { scales_truly(self, position, row, column) }
  } by {
    scaling_is_true(self, position, row, column)
  }

  row = try nearest((position.y - bottom_row_y) / row_height, @rows)
  across = (position.x - @center_of(Place { row, column: 0 }).x) / column_width
  column = try nearest(across, @rows - row)
  Place { row, column }
}

// The whole number that's nearest to `x`, if it's one of the first `count`.
fn nearest(x: F64, count: RowCount) -> Int? {
  claim if result is some(n) { 0 <= n < count and is_close(x, n, 0.5001) }
  claim every n in 0..count {
    if is_close(x, n, 0.4999) { result == n }
  }

  x.round().to_int(low: 0, high: count - 1)
}

spec fn is_close(x: F64, n: Int, margin: F64) -> Bool { F64(n) - margin <= x <= F64(n) + margin }

// Whether a position is within this share of a column's width and a row's height from a center.
spec fn is_within(position: Vector, center: Vector, share: F64) -> Bool {
  (position.x - center.x).abs() <= share * column_width
    and (position.y - center.y).abs() <= share * row_height
}

// Measuring in rows and columns agrees with measuring from the place's center.
spec fn scales_truly(stand: Stand, position: Vector, row: Int, column: Int) -> Bool {
  center = stand.center_of(Place { row, column })
  up = (position.y - bottom_row_y) / row_height
  across = (position.x - stand.center_of(Place { row, column: 0 }).x) / column_width
  is_inside = is_close(up, row, 0.4999) and is_close(across, column, 0.4999)
  is_outside = not (is_close(up, row, 0.5001) and is_close(across, column, 0.5001))
  (is_inside or not is_within(position, center, 0.499))
    and (is_outside or is_within(position, center, 0.501))
}

proof fn scaling_is_true(stand: Stand, position: Vector, row: Int, column: Int) {
  require 0 <= row < stand.rows and 0 <= column < stand.rows - row

  claim scales_truly(stand, position, row, column)
}
