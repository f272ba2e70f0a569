import ./helpers { add_motorist, news_for, pass, play, world_at }

// Ann and Bo are at `place`, and a motorist has just gone into the water from the Village.
fn after_a_splash(place: Place) -> State {
  var state = world_at(place, 45)
  add_motorist(edit state, :village_island, :pub)
  pass(edit state, 1)
  state
}

test "a motorist is towed from either end, and pays once" {
  place = each(Place.village, Place.pub)
  var state = after_a_splash(place)
  expect play(edit state, "bo", "stranded").ends_with("village-pub       Mr Test, for 0 min")
  expect play(edit state, "bo", "look").contains("In the water nearby: Mr Test.")
  expect play(edit state, "ann", "tow") == "You hook up Mr Test, who hands you a damp $25 (8 min)."
  expect play(edit state, "bo", "tow").starts_with("Nobody needs a tow")
  expect state.driver("ann").cash == 55 and state.driver("bo").cash == 30
  expect state.motorists[0].place == place
  expect play(edit state, "bo", "stranded").starts_with("Nobody is in the lake.")
}

test "a tow has to be nearby, and takes time" {
  var far = after_a_splash(:farm), near = after_a_splash(:village)
  expect play(edit far, "ann", "tow").starts_with("Nobody needs a tow near the Farm.")

  add_motorist(edit near, :village_island, :pub)
  pass(edit near, 1)
  _ = play(edit near, "ann", "tow")
  expect play(edit near, "ann", "tow") == "You're working the winch, with 8 min to go."
  pass(edit near, 8)
  expect news_for(near, "ann") == ["The winch is free again."]
  expect play(edit near, "ann", "tow").starts_with("You hook up")
}

test "a motorist complains once, however soon or late the tow comes" {
  minutes = each(0, 19, 20, 21, 59)
  var state = after_a_splash(:village)
  _ = play(edit state, "bo", "report pub closed")
  pass(edit state, minutes)
  _ = play(edit state, "ann", "tow")
  report = state.voice.dossier(:village_pub).reports[:motorists]
  expect report.finding == :sank and report.at == 1
  expect state.voice.dossier(:village_pub).reports[:driver("bo")].checked_at == 1 + min(minutes, 20)
}
