import ./helpers { add_driver, news_for, pass, pass_until, play, world_at }

expect time_of_day(0) == "08:00" and time_of_day(16 * 60 + 5) == "00:05"

test "a driver sees the truth, and where the voice is wrong about it" {
  var state = world_at(:village, 45)
  pass(edit state, 2)
  expect play(edit state, "ann", "look") == """
    08:02 at the Village. The reservoir is 45% full and steady.
      boatyard  5 km  dry road
      farm      3 km  dry road
      island    3 km  dry road
      pub       6 km  flooded road  (the voice thinks you can drive it)
    You have $30. Your record is trust 50: 0 borne out, 0 contradicted.
    """
}

test "a driver sees a road that the survey missed, and open water that it has right" {
  var at_farm = world_at(:farm, 35), at_pub = world_at(:pub, 35)
  expect play(edit at_farm, "ann", "look")
    .contains("\n  boatyard  8 km  dry road      (the voice thinks you can't)\n")
  expect play(edit at_pub, "ann", "look").contains("\n  chapel    5 km  open water\n")
}

test "a driver who is afloat or sunk sees only how long there is to go" {
  var state = world_at(:pub, 35)
  pass_until(edit state, 7)
  _ = play(edit state, "ann", "ford chapel")
  expect play(edit state, "ann", "look")
    == "08:07. You're afloat, bound for the Chapel, with 10 min to go."
  for line in ["drive chapel", "continue into the lake"] { _ = play(edit state, "bo", line) }
  expect play(edit state, "bo", "look")
    == "08:07. You're sitting on the roof of your van, with 12 min to go."

  pass_until(edit state, 18)
  expect news_for(state, "bo") == []
  pass_until(edit state, 19)
  expect news_for(state, "bo") == ["The county wrecker winches you back to the Pub."]
}

test "the richest driver comes first" {
  var state = world_at(:pub, 20)
  _ = play(edit state, "ann", "ford chapel")
  expect play(edit state, "ann", "scores").lines() == [
    "  1. bo                   $30  trust 50: 0 borne out, 0 contradicted",
    "  2. ann                  $15  trust 50: 0 borne out, 0 contradicted",
  ]
}

test "scores lists ten drivers, and those who tie are in alphabetical order" {
  var state = State {}
  for name in "zed mo lu kit jo ida hal gus flo ed di cy".words() {
    add_driver(edit state, name, :village)
  }

  listed = play(edit state, "zed", "scores").lines().map(line => copy line.words().list()[1])
  expect listed == ["cy", "di", "ed", "flo", "gus", "hal", "ida", "jo", "kit", "lu"]
}

test "the map shows what the voice believes, and not where the water is" {
  var state = world_at(:pub, each(0, 100))
  surveyed = atlas.Stretch.all.filter(stretch => stretch.survey_name is not none)
  expect play(edit state, "ann", "map") == chart.draw(surveyed, [], :pub)

  for line in ["report chapel open", "report mill closed"] { _ = play(edit state, "bo", line) }
  believed = surveyed.filter(stretch => stretch != :pub_mill) + [:chapel_pub]
  expect play(edit state, "ann", "map") == chart.draw(believed, [], :pub)
}
