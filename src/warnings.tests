// Which journeys check a driver's "closed". Unless a test says otherwise, it's about village-pub,
// which is 6 km long, and under water from 40%.
import random
import ./atlas { Leg, Stretch }
import ./drivers { Task }
import ./helpers {
  add_driver, add_motorist, flood_at, news_for, pass, pass_until, play, play_at, trust, world_at,
}
import ./motorists { Motorist }
import ./state { State }

// Has a motorist turn onto the road from the Village in this minute.
fn send_motorist_at(edit state: State, minute: Int) {
  pass_until(edit state, minute - 1)
  add_motorist(edit state, :village_island, :pub)
  pass_until(edit state, minute)
}

test "a true report of a flood gets no verdict from a van that was already on the road" {
  var state = world_at(:village, 35)
  _ = play_at(edit state, 119, "bo", "drive pub")
  flood_at(edit state, 120)
  _ = play(edit state, "ann", "report pub closed")
  pass_until(edit state, 121)
  expect state.driver("ann").cash == 80

  pass_until(edit state, 125)
  expect news_for(state, "ann") == ["COUNTY: You're paid $50 for village-pub, and have $80."]
  expect play(edit state, "ann", "why pub") == """
    VOICE: There is a road between the Village and the Pub.
      +50  bo drove it 0 min ago (trust 50: 0 borne out, 0 contradicted)
      -49  ann reported it closed 5 min ago (trust 50: 0 borne out, 0 contradicted)
      +15  my survey of 1961 shows Low Street
      +16  in all, and I believe in anything above 0
    """

  // Her hourly check is still to come.
  send_motorist_at(edit state, 130)
  pass_until(edit state, 150)
  expect trust(state, "ann") == 55 and trust(state, "bo") == 35
}

test "a warning is checked by a journey that set off in its minute, but not by an earlier one" {
  var state = world_at(:village, 35)
  send_motorist_at(edit state, 99)
  _ = play_at(edit state, 100, "ann", "report pub closed")
  _ = play(edit state, "bo", "drive pub")
  pass_until(edit state, 105)
  expect state.motorists[0].place == :pub and news_for(state, "ann") == []
  pass_until(edit state, 106)
  expect trust(state, "ann") == 35
}

test "saying it again isn't a new warning, even after a retraction or a report of open" {
  between = each("look", "retract pub", "report pub open")
  var state = world_at(:village, 35)
  _ = play_at(edit state, 100, "ann", "report pub closed")
  _ = play_at(edit state, 101, "bo", "drive pub")
  _ = play_at(edit state, 104, "ann", between)
  _ = play(edit state, "ann", "report pub closed")
  pass_until(edit state, 107)
  expect trust(state, "ann") == 35
}

test "a journey of my own in between doesn't earn me a new warning" {
  var state = world_at(:village, 35)
  _ = play_at(edit state, 100, "ann", "report pub closed")
  _ = play(edit state, "ann", "drive pub")
  _ = play_at(edit state, 105, "bo", "drive pub")
  _ = play_at(edit state, 106, "ann", "report village closed")
  pass_until(edit state, 111)
  expect trust(state, "ann") == 35
}

test "the next warning comes an hour after the last, and only spares a report of closed" {
  (last, reverses, expected) = each((160, false, 50), (159, false, 35), (160, true, 55))
  var state = world_at(:village, 35)
  for minute in [100, 130] { _ = play_at(edit state, minute, "ann", "report pub closed") }
  _ = play_at(edit state, 159, "bo", "drive pub")
  _ = play_at(edit state, last, "ann", "report pub closed")
  if reverses { _ = play_at(edit state, 161, "ann", "report pub open") }
  pass_until(edit state, 165)
  expect state.driver("bo").place == :pub and trust(state, "ann") == expected
}

test "the truck is treated like a van, though it takes twice as long" {
  var state = world_at(:pub, 35)
  add_driver(edit state, "cy", :pub)
  _ = play_at(edit state, 100, "bo", "ford chapel")
  _ = play_at(edit state, 105, "ann", "report chapel closed")
  _ = play_at(edit state, 106, "cy", "report chapel closed")
  pass_until(edit state, 110)
  expect trust(state, "ann") == 35 and news_for(state, "cy") == []
}

test "a sinking bears out a warning at once" {
  var state = world_at(:village, 45)
  for line in ["drive pub", "continue"] { _ = play_at(edit state, 100, "bo", line) }
  _ = play_at(edit state, 111, "ann", "report pub closed")
  pass_until(edit state, 112)
  expect trust(state, "ann") == 55
}

// ## Any stretch, and any story

// Whether ann would lose trust if a van, or else a motorist, got to the end of this leg in a
// minute.
fn would_be_contradicted(state: State, leg: Leg, by_van: Bool) -> Bool {
  var trial = copy state
  if by_van {
    _ = trial.drivers.update("bo", driver => {
      driver.activity = :busy(Task.driving(leg), state.now + 1)
    })
  } else {
    trial.motorists.push(Motorist {
      name: "Mr Test",
      place: leg.from(),
      destination: leg.to(),
      progress: :driving(leg, state.now + 1),
    })
  }

  pass(edit trial, 1)
  trust(trial, "ann") < trust(state, "ann")
}

// Has ann repeat, reverse or retract her report, or do nothing. Returns whether it then says
// closed.
fn change_story(edit state: State, stretch: Stretch, edit rng: random.Rng) -> Bool {
  to = stretch.b.name
  lines: List<Text> = ["report {to} closed", "report {to} open", "retract {to}", "look"]
  for _ in 0..rng.below(3) { _ = play(edit state, "ann", lines[rng.below(lines.size)]) }
  play(edit state, "ann", "why {to}").contains("ann reported it closed")
}

test "a van or a motorist that set off before my warning never contradicts it" (
  leg: Leg,
  by_van: Bool,
  seed: Int,
) {
  stretch = leg.stretch
  var state = world_at(stretch.a, 0), rng = random.new(seed)
  for _ in 0..rng.below(5) { _ = change_story(edit state, stretch, edit rng) }
  _ = play_at(edit state, 60 + rng.below(400), "ann", "report {stretch.b.name} closed")

  warned = state.now
  var says_closed = true
  while state.now + 1 - stretch.km < warned {
    expect not (says_closed and would_be_contradicted(state, leg, by_van))
    pass(edit state, 1)
    says_closed = change_story(edit state, stretch, edit rng)
  }
}

test "whatever I repeat, reverse or retract, I'm only spared for one journey's time in an hour" (
  leg: Leg,
  by_van: Bool,
  seed: Int,
) {
  var state = world_at(leg.stretch.a, 0), rng = random.new(seed), spared = List<Int>()
  for _ in 0..130 {
    says_closed = change_story(edit state, leg.stretch, edit rng)
    if says_closed and not would_be_contradicted(state, leg, by_van) { spared.push(state.now + 1) }
    expect spared.count(minute => state.now + 1 - minute < 60) < leg.stretch.km
    pass(edit state, 1)
  }
}
