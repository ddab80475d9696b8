test "holding a tomato where an aim puts it gives that aim" (aim: Aim, stand: Stand) {
  reachable = Aim { ..aim, height: min(aim.height, max_height(stand)) }
  other = Aim { girth: aim.girth, height: 5, strength: 5 }
  expect other.held_at(stand, aim.hold(stand)) == reachable
}

test "the lowest throw rolls along the counter" (girth: Girth, strength: Strength, stand: Stand) {
  body = Aim { girth, height: 0, strength }.launch(stand)
  expect body.is_on_counter() and body.velocity.y == 0.0
}
