import ./helpers { pass, play, world_at }

expect time_of_day(0) == "08:00" and time_of_day(16 * 60 + 5) == "00:05"

test "a driver sees the truth, and where the voice is wrong about it" {
  var state = world_at(:village, 45)
  pass(edit state, 2)
  expect play(edit state, "ann", "look") == """
    08:02 at the Village. The reservoir is 45% full and steady.
      boatyard  5 km  dry road
      farm      3 km  dry road
      island    3 km  dry road
      pub       6 km  flooded road  (the voice thinks you can drive it)
    You have $30. Your record is trust 50: 0 borne out, 0 contradicted.
    """
}

test "the richest driver comes first" {
  var state = world_at(:pub, 20)
  _ = play(edit state, "ann", "ford chapel")
  expect play(edit state, "ann", "scores").lines() == [
    "  1. bo                   $30  trust 50: 0 borne out, 0 contradicted",
    "  2. ann                  $15  trust 50: 0 borne out, 0 contradicted",
  ]
}

test "the map shows what the voice believes, and not where the water is" {
  var state = world_at(:pub, each(0, 100))
  surveyed = atlas.Stretch.all.filter(stretch => stretch.survey_name is not none)
  expect play(edit state, "ann", "map") == chart.draw(surveyed, [], :pub)

  for line in ["report chapel open", "report mill closed"] { _ = play(edit state, "bo", line) }
  believed = surveyed.filter(stretch => stretch != :pub_mill) + [:chapel_pub]
  expect play(edit state, "ann", "map") == chart.draw(believed, [], :pub)
}
