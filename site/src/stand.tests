test "a tomato that's near a place fills it" {
  stand = Stand { rows: each(1..=6) }
  nudge = Vector { x: each(-0.9, 0.0, 0.9), y: each(-0.8, 0.0, 0.8) }
  for place in stand.places() {
    expect stand.place_at(stand.center_of(place) + nudge) == place
  }
}

test "a tomato beside or above the pyramid fills no place" {
  stand = Stand { rows: 3 }
  expect stand.place_at(Vector { x: -3.2, y: 1.0 }) is none
  expect stand.place_at(Vector { x: 2.2, y: 2.8 }) is none
  expect stand.place_at(Vector { x: 0.0, y: 5.5 }) is none
  expect stand.place_at(Vector { x: 0.0, y: 4.5 }) == Place { row: 2, column: 0 }
}

test "the tray ends at its outermost ridges" {
  (stand, side) = (Stand { rows: 3 }, each(-1.0, 1.0))
  expect stand.is_over_tray(Vector { x: 3.02 * side, y: 1.0 })
  expect not stand.is_over_tray(Vector { x: 3.04 * side, y: 1.0 })
}
