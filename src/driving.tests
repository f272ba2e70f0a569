import ./helpers { news_for, pass, play, trust, world_at }
import ./terrain { Level, Terrain }

test "a drive takes a minute a kilometer, and the voice learns of it only on arrival" {
  var state = world_at(:farm, 0)
  expect play(edit state, "ann", "drive boatyard") == "You set off for the Boatyard (8 min)."
  pass(edit state, 7)
  expect play(edit state, "ann", "drive pub") == "You're driving to the Boatyard, with 1 min to go."
  expect not state.voice.believes(:farm_boatyard, state.now)

  pass(edit state, 1)
  expect state.driver("ann").place == :boatyard and state.driver("bo").place == :farm
  expect news_for(state, "ann") == ["You reach the Boatyard."] and news_for(state, "bo") == []
  expect state.voice.believes(:farm_boatyard, state.now)
}

test "a van stops at the water, and the voice learns nothing from that" {
  var state = world_at(:pub, 40)
  expect play(edit state, "ann", "drive {each("village", "chapel")}")
    .starts_with("You brake at the water's edge.")
  pass(edit state, 10)
  expect state.driver("ann").place == :pub and state.voice.believes(:village_pub, state.now)
  expect play(edit state, "ann", "drive m") == "You set off for the Mill (4 min)."
}

test "a drive is to a neighboring place" {
  var state = world_at(:pub, 0)
  expect play(edit state, "ann", "drive dam") == "There's no direct way from the Pub to the Dam."
  expect play(edit state, "ann", "drive pub") == "You're at the Pub already."
  expect play(edit state, "ann", "drive moon").starts_with("There's no such place.")
}

test "a false closure is believed, until someone drives the road and the liar loses trust" {
  var state = world_at(:pub, 0)
  expect play(edit state, "ann", "report mill closed")
    == "VOICE: Thank you. I have pub-mill as closed."
  _ = play(edit state, "bo", "drive mill")
  pass(edit state, 4)
  expect news_for(state, "ann")
    == ["VOICE: Your evidence on pub-mill was contradicted. My trust in you is 35."]
  expect play(edit state, "ann", "report mill closed").starts_with("VOICE: Noted, but I still")
  expect play(edit state, "bo", "why pub") == play(edit state, "ann", "why m p")

  radio = state.news.since(0, "nobody", true).filter(item => item.contains("the Pub and the Mill"))
  expect radio == [
    "[radio] VOICE: There is no longer a road between the Pub and the Mill.",
    "[radio] VOICE: Good news. There is a road between the Pub and the Mill.",
  ]
}

test "a driver can only report on a way out of where they're parked" {
  var state = world_at(:pub, 0)
  expect play(edit state, "ann", "report dam open").starts_with("There's no direct way")
  _ = play(edit state, "ann", "drive mill")
  expect play(edit state, "ann", "report chapel open").starts_with("You're driving")
}

test "go follows the voice from place to place" {
  var state = world_at(:farm, 20)
  expect play(edit state, "ann", "route dam") == "VOICE: farm > village > boatyard > dam, 12 km."
  expect play(edit state, "ann", "go boatyard")
    == "VOICE: Continue on Farm Lane for 3 km, to the Village.\nYou set off for the Village (3 min)."
  pass(edit state, 8)
  expect news_for(state, "ann").last_items(2)
    == ["You reach the Boatyard.", "VOICE: You have reached your destination."]
  expect play(edit state, "ann", "go") == "Go where?"
}

test "the voice leads you to a drowned road, and around it once you report it" {
  var state = world_at(:village, 20)
  _ = play(edit state, "ann", "go orchard")
  pass(edit state, 3)
  expect news_for(state, "ann")
    .any(item => item.contains("Valley Road") and item.contains("You brake"))
  _ = play(edit state, "ann", "report orchard closed")
  expect play(edit state, "ann", "go").contains("the Causeway")
  pass(edit state, 23)
  expect state.driver("ann").place == :orchard
}

test "a driver is guided by every van that arrived in the same minute, whatever its name" {
  (guided, pioneer) = each(("ann", "bo"), ("bo", "ann"))
  var state = world_at(:farm, 20)
  _ = state.drivers.update(pioneer, driver => { driver.place = :chapel })
  _ = play(edit state, pioneer, "ford pub")
  pass(edit state, 5)
  _ = play(edit state, guided, "go chapel")
  pass(edit state, 5)
  expect state.driver(guided).activity is :at_edge(leg) and leg.stretch == :chapel_pub
}

test "stop ends the guidance at the next place" {
  var state = world_at(:farm, 20)
  _ = play(edit state, "ann", "go dam")
  _ = play(edit state, "ann", "stop")
  pass(edit state, 20)
  expect state.driver("ann").place == :village
}

test "when the voice believes in no way out, you can still drive yourself" {
  var state = world_at(:mill, 20)
  for place in ["pub", "chapel"] { _ = play(edit state, "bo", "report {place} closed") }
  expect play(edit state, "ann", "{each("go", "route")} dam")
    == "VOICE: I know of no way to the Dam from here."
  expect play(edit state, "ann", "drive pub").starts_with("You set off")
}

test "the water makes no difference to the directions" (level: Level, from: Place, to: Place) {
  var state = world_at(from, level), drought = world_at(from, 0)
  expect play(edit state, "ann", "route {to.name}") == play(edit drought, "ann", "route {to.name}")
}

test "a crossing convinces the voice of a road, and sinking on it shows the witness up" {
  var state = world_at(:pub, 20)
  expect play(edit state, "ann", "ford chapel")
    == "You hire the amphibious truck for $15, and churn off toward the Chapel (10 min)."
  pass(edit state, 10)
  expect state.driver("ann").place == :chapel and state.driver("ann").cash == 15
  expect play(edit state, "bo", "go chapel")
    .starts_with("VOICE: Continue on the unnamed road for 5 km")

  expect play(edit state, "bo", "continue").starts_with("You continue into the lake.")
  pass(edit state, 12)
  expect state.driver("bo").place == :pub and trust(state, "ann") == 35
  expect play(edit state, "bo", "route chapel") == "VOICE: pub > mill > chapel, 8 km."
}

test "to the voice, fording a flooded road looks just like driving a dry one" {
  var wet = world_at(:village, 45), dry = world_at(:village, 20)
  _ = play(edit wet, "ann", "ford pub")
  pass(edit wet, 12)
  pass(edit dry, 6)
  _ = play(edit dry, "ann", "drive pub")
  pass(edit dry, 6)
  expect wet.voice.case_for(:village_pub, 12) == dry.voice.case_for(:village_pub, 12)
  expect wet.voice.case_for(:village_pub, 12).testimony.size == 1
}

test "guidance carries on after fording the water that it led to" {
  var state = world_at(:village, 45)
  _ = play(edit state, "ann", "go mill")
  _ = play(edit state, "ann", "ford")
  pass(edit state, 16)
  expect state.driver("ann").place == :mill
}

test "the truck has to be paid for, unless there's no dry way out" {
  var shore = world_at(:village, 75), island = world_at(:island, 75)
  _ = shore.drivers.update("ann", driver => { driver.cash = 14 })
  _ = island.drivers.update("ann", driver => { driver.cash = 14 })
  expect play(edit shore, "ann", "ford island") == "The truck costs $15, and you have $14."
  expect play(edit island, "ann", "ford village")
    .starts_with("You hire the amphibious truck for $14,")
  expect island.driver("ann").cash == 0
}

test "fording and continuing need water" {
  var state = world_at(:village, 45)
  expect play(edit state, "ann", "ford farm") == "That way is dry, so you can just drive it."
  expect play(edit state, "ann", "ford") == "Ford to where?"
  expect play(edit state, "ann", "continue") == "You aren't at the water's edge."

  _ = play(edit state, "ann", "drive pub")
  state.terrain = Terrain.new(39, 0)
  expect play(edit state, "ann", "continue")
    == "The water has gone down. You set off for the Pub (6 min)."
}

test "a parcel pays once at its address, with a tip if it's prompt" {
  (delay, tip) = each((0, 20), (60, 0))
  var state = world_at(:farm, 0)
  expect play(edit state, "ann", "job").starts_with("You load ")
  expect play(edit state, "ann", "job").starts_with("You already have ")
  parcel = state.driver("ann").parcel else panic("no parcel")

  pass(edit state, delay)
  _ = play(edit state, "ann", "go")
  pass(edit state, 40)
  expect state.driver("ann").place == parcel.to and state.driver("ann").parcel is none

  for place in [Place.farm, parcel.to] {
    _ = play(edit state, "ann", "go {place.name}")
    pass(edit state, 40)
  }

  expect state.driver("ann").cash == 30 + parcel.pay + tip
  expect news_for(state, "ann").count(item => item.starts_with("Delivered!")) == 1
}
