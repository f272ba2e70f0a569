import random
import ./helpers {
  add_motorist, crowded_world, likely_line, news_for, pass, pass_until, play, play_at, world_at,
}
import ./terrain { Level }

// Ann and Bo are at `place`, and a motorist has just gone into the water from the Village.
fn after_a_splash(place: Place) -> State {
  var state = world_at(place, 45)
  add_motorist(edit state, :village_island, :pub)
  pass(edit state, 1)
  state
}

test "a motorist is towed from either end, and pays once" {
  place = each(Place.village, Place.pub)
  var state = after_a_splash(place)
  expect play(edit state, "bo", "stranded").ends_with("village-pub       Mr Test, for 0 min")
  expect play(edit state, "bo", "look").contains("In the water nearby: Mr Test.")
  expect play(edit state, "ann", "tow") == "You hook up Mr Test, who hands you a damp $25 (8 min)."
  expect play(edit state, "bo", "tow").starts_with("Nobody needs a tow")
  expect state.driver("ann").cash == 55 and state.driver("bo").cash == 30
  expect state.motorists[0].place == place
  expect play(edit state, "bo", "stranded").starts_with("Nobody is in the lake.")
}

test "a tow has to be nearby, and takes time" {
  var far = after_a_splash(:farm), near = after_a_splash(:village)
  expect play(edit far, "ann", "tow").starts_with("Nobody needs a tow near the Farm.")

  add_motorist(edit near, :village_island, :pub)
  pass(edit near, 1)
  _ = play(edit near, "ann", "tow")
  expect play(edit near, "ann", "tow") == "You're working the winch, with 8 min to go."
  pass(edit near, 8)
  expect news_for(near, "ann") == ["The winch is free again."]
  expect play(edit near, "ann", "tow").starts_with("You hook up")
}

test "a motorist complains once, however soon or late the tow comes" {
  minutes = each(0, 19, 20, 21, 59)
  var state = after_a_splash(:village)
  _ = play(edit state, "bo", "report pub closed")
  pass(edit state, minutes)
  _ = play(edit state, "ann", "tow")
  entry = state.voice.dossier(:village_pub).entries[:motorists]
  expect entry.finding == :sank and entry.at == 1
  expect state.voice.dossier(:village_pub).entries[:driver("bo")].checked_at == 1 + min(minutes, 20)
}

// ## At the water's edge

const churning_off =
  "You hire the amphibious truck for $15, and churn off toward the Orchard (6 min)."

// It's minute 100. Ann is at the Island, and two motorists have just gone in on Valley Road.
fn beside_valley_road() -> State {
  var state = world_at(:island, 35)
  pass_until(edit state, 99)
  for _ in 0..2 { add_motorist(edit state, :orchard_quarry, :island) }
  pass(edit state, 1)
  state
}

// Ann has stopped at that road's edge on her way to the Tower, and has begun a tow.
fn towing_at_the_edge() -> State {
  var state = beside_valley_road()
  expect play(edit state, "ann", "go tower").contains("You brake at the water's edge.")
  expect play(edit state, "ann", "tow").starts_with("You hook up")
  state
}

test "after a tow, the van waits at the same edge, and is guided on once it has forded" {
  (line, minute) = (each("ford", "ford orchard"), each(108, 115))
  var state = towing_at_the_edge()
  pass_until(edit state, minute)
  expect news_for(state, "ann") == ["The winch is free again."]
  expect play(edit state, "ann", line) == churning_off
  pass(edit state, 6)
  expect state.driver("ann").place == :orchard
  pass(edit state, 4)
  expect state.driver("ann").place == :tower and state.driver("ann").cash == 40
}

test "after a second tow, the van is still at the edge" {
  var state = towing_at_the_edge()
  expect play_at(edit state, 108, "ann", "tow").starts_with("You hook up")
  expect play_at(edit state, 115, "ann", "ford") == "You're working the winch, with 1 min to go."
  expect play_at(edit state, 116, "ann", "ford") == churning_off
}

test "after a tow at the edge, a driver can continue into the lake" {
  var state = towing_at_the_edge()
  expect play_at(edit state, 108, "ann", "continue")
    == "You continue into the lake. The van floats for a surprisingly long moment (12 min)."
}

test "stop during a tow ends the guidance, but the van is still at the edge" {
  var state = towing_at_the_edge()
  _ = play_at(edit state, 104, "ann", "stop")
  expect play_at(edit state, 108, "ann", "ford") == churning_off
  pass_until(edit state, 130)
  expect state.driver("ann").place == :orchard
}

test "a tow doesn't bring a parked van to the edge" {
  var state = beside_valley_road()
  expect play(edit state, "ann", "tow").starts_with("You hook up")
  expect play_at(edit state, 108, "ann", "ford") == "Ford to where?"
  expect play(edit state, "ann", "continue") == "You aren't at the water's edge."
}

// Plays on from here twice. In one game ann tows, and in the other she's handed the fee and waits.
fn compare_with_waiting(state: State, edit rng: random.Rng) {
  place = state.driver("ann").place
  var towed = copy state, waited = copy state
  if not play(edit towed, "ann", "tow").starts_with("You hook up") { return }
  at = state.motorists.find_where(one => is_within_reach(one, place)) else panic("she towed one")
  traffic.rescue(edit waited, at, place)
  _ = waited.drivers.update("ann", driver => { driver.cash += 25 })

  for minute in 0..12 {
    // While the winch is working, the only action that's accepted is `stop`.
    line = likely_line(waited.driver("ann").place, edit rng)
    if minute >= 8 or line == "stop" {
      expect play(edit towed, "ann", line) == play(edit waited, "ann", line)
    }

    pass(edit towed, 1)
    pass(edit waited, 1)
    if minute >= 7 { expect towed.driver("ann") == waited.driver("ann") }
  }
}

test "in any game, every command after a tow works as if I had waited instead" (
  start: Place,
  level: Level,
  seed: Int,
) {
  var state = crowded_world(start, level), rng = random.new(seed)
  for _ in 0..60 {
    line = likely_line(state.driver("ann").place, edit rng)
    if line != "tow" { _ = play(edit state, "ann", line) }
    if rng.below(3) == 0 { compare_with_waiting(state, edit rng) }
    pass(edit state, 1)
  }
}
