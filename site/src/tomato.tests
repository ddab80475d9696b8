fn fresh_tomato(firmness: Size) -> Tomato {
  Tomato(Identity { name: "Ada", girth: :medium, firmness })
}

test "a knock that only equals the firmness leaves no mark" {
  var tomato = fresh_tomato(80)
  tomato.feel(80.0)
  expect not tomato.is_bruised()
  tomato.feel(80.001)
  expect tomato.is_bruised()
}

test "light knocks don't add up" {
  var tomato = fresh_tomato(80)
  for _ in 0..1000 { tomato.feel(79.0) }
  expect not tomato.is_bruised()
  expect tomato.hardest_knock == 79.0
}

test "a bruise never heals" (came_bruised: Bool, later_forces: List<F64>) {
  var tomato = Tomato(Identity { name: "Ada", girth: :small, firmness: 80, came_bruised })
  if not came_bruised { tomato.feel(81.0) }
  for force in later_forces { tomato.feel(force) }
  expect tomato.is_bruised()
}
