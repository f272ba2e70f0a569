import ./atlas { Leg, Place }
import ./drivers { Activity }
import ./helpers { crowded_world, play, players, take_turns }
import ./terrain { Level, Terrain }
import ./voice { Voice }

fn all_evidence(state: State) -> List<voice.Case> {
  Stretch.all.map(stretch => state.voice.case_for(stretch, state.now))
}

// Returns all that the voice will tell ann about the way from where she is.
fn all_advice(state: State) -> List<Text> {
  var scratch = copy state
  Place.all.flat_map(place => {
    [play(edit scratch, "ann", "route {place.name}"), play(edit scratch, "ann", "why {place.name}")]
  })
}

test "at any minute of a game, other water would have taught the voice just the same" (
  start: Place,
  level: Level,
  seed: Int,
) {
  var state = crowded_world(start, level), rng = random.new(seed)
  for _ in 0..130 {
    take_turns(edit state, edit rng)
    var twin = State { ..copy state, terrain: Terrain.new(rng.below(101), rng.below(101)) }
    tick(edit state, edit rng)
    tick(edit twin, edit rng)
    expect all_evidence(twin) == all_evidence(state)
      and twin.announced_roads == state.announced_roads
    if state.now % 30 == 0 { expect all_advice(twin) == all_advice(state) }
  }

  expect all_evidence(state).count(case => not case.testimony.is_empty()) >= 5
}

// Runs a minute, and returns what ann hears in it, except from the county, which knows the water.
fn news_of_tick(edit state: State, edit rng: Rng) -> List<Text> {
  seen = state.news.latest
  tick(edit state, edit rng)
  state.news.since(seen, "ann", true).filter(item => not item.contains("COUNTY: "))
}

test "while nobody travels, a flood and a drought leave the voice with the same fading beliefs" {
  var state = crowded_world(:pub, 45), rng = random.new(each(1, 2, 3))
  for _ in 0..100 {
    take_turns(edit state, edit rng)
    tick(edit state, edit rng)
  }

  state.motorists = []
  for name in players {
    _ = state.drivers.update(name, driver => { driver.activity = :parked })
  }

  expect state.voice.believed_roads(state.now) != State {}.announced_roads

  var flood = State { ..copy state, terrain: Terrain.new(100, 100) }
  var drought = State { ..copy state, terrain: Terrain.new(0, 0) }
  for _ in 0..420 {
    expect news_of_tick(edit flood, edit rng) == news_of_tick(edit drought, edit rng)
    expect all_evidence(flood) == all_evidence(drought)
    if flood.now % 30 == 0 { expect all_advice(flood) == all_advice(drought) }
  }

  expect all_evidence(flood).all(case => case.testimony.is_empty())
  expect flood.announced_roads == State {}.announced_roads
}

// Returns how far each place is from `to` on the believed map, without the voice's own planner.
fn distances(voice: Voice, to: Place, now: Int) -> Map<Place, Int> {
  roads = Stretch.all.filter(stretch => voice.believes(stretch, now))
  var km = Map.of_pairs([(to, 0)])
  for _ in Place.all {
    for road in roads {
      for (near, far) in [(road.a, road.b), (road.b, road.a)] {
        known = km.get(near) else continue
        km[far] = min(km.get(far) else 1000, known + road.km)
      }
    }
  }

  km
}

// A traveler who takes no leg has to have arrived, or to have no route.
fn check_leg(voice: Voice, taken: Leg?, from: Place, to: Place, now: Int) {
  km = distances(voice, to, now)
  if taken is some(leg) {
    expect leg.from() == from and voice.believes(leg.stretch, now)
    expect km[from] == leg.stretch.km + km[leg.to()]
  } else {
    expect from == to or not km.has(from)
  }
}

fn leg_ahead(activity: Activity) -> Leg? {
  if activity is :busy(:driving(leg), _) | :at_edge(leg) { leg } else { none }
}

// Replays the minute's journeys in order, since each can change the later travelers' routes.
fn check_legs_of_minute(before: State, after: State) {
  var voice = copy before.voice
  now = after.now
  for name in players {
    was = before.driver(name)
    if was.activity is :busy(:sinking(leg), until) and until == now {
      _ = voice.observe(:driver(name), leg.stretch, false, now)
    }

    if was.activity is :busy(:driving(leg) | :fording(leg), until) and until == now {
      _ = voice.observe(:driver(name), leg.stretch, true, now)
    }
  }

  for name in players {
    (was, driver) = (before.driver(name), after.driver(name))
    if was.activity is :busy(:driving(leg) | :fording(leg), until) and until == now {
      check_leg(voice, leg_ahead(driver.activity), leg.to(), was.destination else leg.to(), now)
    }
  }

  for i, motorist in after.motorists {
    was = before.motorists[i]
    taken = if motorist.progress is :driving(leg, _) | :stranded(leg, _) { some(leg) } else { none }
    match was.progress {
      :resting(until) if until == now =>
        check_leg(voice, taken, was.place, motorist.destination, now)
      :driving(leg, until) if until == now => {
        _ = voice.observe(:motorists, leg.stretch, true, now)
        check_leg(voice, taken, leg.to(), was.destination, now)
      }
      :stranded(leg, since) if now == since + 20 => {
        vouchers = before.splashes.vouchers(leg.stretch, since) else panic("it wasn't noted")
        _ = voice.hear_complaint(leg.stretch, since, vouchers, now)
      }
      :stranded(_, since) if now == since + 60 => expect taken is none
      else => expect motorist == was
    }
  }
}

test "in any game, each leg that a van or a motorist is sent on begins a shortest believed route" (
  start: Place,
  level: Level,
  seed: Int,
) {
  var state = crowded_world(start, level), rng = random.new(seed)
  for _ in 0..130 {
    take_turns(edit state, edit rng)
    to = Place.all[rng.below(Place.all.size)]
    if play(edit state, "ann", "go {to.name}").starts_with("VOICE") {
      ann = state.driver("ann")
      check_leg(state.voice, leg_ahead(ann.activity), ann.place, to, state.now)
    }

    before = copy state
    tick(edit state, edit rng)
    check_legs_of_minute(before, state)
  }
}
