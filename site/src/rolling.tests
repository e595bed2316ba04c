test "the press strikes one coin after another, and takes six seconds over a large batch" {
  expect [0.0, 0.1, 0.2, 9.0].map(time => Run { count: 3, time }.struck()) == [0, 1, 2, 3]
  expect Run { count: 1000, time: 2.999 }.struck() == 500
}

test "a coin moves without jumping, lands once, and has landed before any tarnish shows" {
  (count, x) = (each(1, 200, 1000), each(11.0, 300.0, 569.0))
  (place, rest) = (each(0, count - 1), Point { x, y: 400.0 })
  var last_seen = upper_rail(580.0).carry(0.0), has_landed = false
  for tick in 0..10_000 {
    run = Run { count, time: F64(tick) / 1000.0 }
    whereabouts = run.whereabouts(place, 580.0, rest, 12.0)
    if has_landed or run.tarnish() > 0.0 { expect whereabouts is :landed }
    has_landed = whereabouts is :landed
    if whereabouts is :moving(center, _, _) {
      expect (center.x - last_seen.x).hypot(center.y - last_seen.y) < 2.0
      last_seen = center
    }
  }

  expect has_landed and (rest.x - last_seen.x).hypot(rest.y - last_seen.y) < 1.0
  expect Run { count, time: 10.0 }.is_over()
}
