expect corrected(none, 70) == 70
expect corrected(100, 500) == 200
expect corrected(500, 100) == 400

test "an estimate reaches a duration that keeps recurring" (first: u16, duration: u16) {
  var estimate: Ms = first
  for _ in 0..50 { estimate = corrected(estimate, duration) }
  expect estimate == duration
}
