test "sparks all die away, so the page can stop drawing" (kind: Kind) {
  var sparks = burst(kind, Vector {})
  expect sparks.size == kind.count
  for _ in 0..30 { advance(edit sparks, 0.1) }
  expect sparks.is_empty()
}
