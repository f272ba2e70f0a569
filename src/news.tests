import ./helpers { news_for, pass, play, world_at }

test "nothing is left of a driver's news six hours after their last trip" {
  var state = world_at(:village, 35)
  for trip in 0..25 {
    _ = play(edit state, "ann", if trip % 2 == 0 { "go farm" } else { "go village" })
    pass(edit state, 3)
  }

  expect news_for(state, "ann").size == 50
  pass(edit state, 360)
  expect news_for(state, "ann").size == 0
}
