import ./atlas { Place }
import ./helpers { crowded_world, play, take_turns }
import ./terrain { Level, Terrain }
import ./voice

fn all_evidence(state: State) -> List<voice.Case> {
  Stretch.all.map(stretch => state.voice.case_for(stretch, state.now))
}

// Returns all that the voice will tell ann about the way from where she is.
fn all_advice(state: State) -> List<Text> {
  var scratch = copy state
  Place.all.flat_map(place => {
    [play(edit scratch, "ann", "route {place.name}"), play(edit scratch, "ann", "why {place.name}")]
  })
}

test "at any minute of a game, other water would have taught the voice just the same" (
  start: Place,
  level: Level,
  seed: Int,
) {
  var state = crowded_world(start, level), rng = random.new(seed)
  for _ in 0..130 {
    take_turns(edit state, edit rng)
    var twin = State { ..copy state, terrain: Terrain.new(rng.below(101), rng.below(101)) }
    tick(edit state, edit rng)
    tick(edit twin, edit rng)
    expect all_evidence(twin) == all_evidence(state)
      and twin.announced_roads == state.announced_roads
    if state.now % 30 == 0 { expect all_advice(twin) == all_advice(state) }
  }

  expect all_evidence(state).count(case => not case.testimony.is_empty()) >= 5
}

test "while nobody travels, a flood and a drought leave the voice with the same fading beliefs" {
  var state = crowded_world(:pub, 45), rng = random.new(each(1, 2, 3))
  for _ in 0..100 {
    take_turns(edit state, edit rng)
    tick(edit state, edit rng)
  }

  state.motorists = []
  for name in helpers.players {
    _ = state.drivers.update(name, driver => { driver.activity = :parked })
  }

  expect state.voice.believed_roads(state.now) != State {}.announced_roads

  var flood = State { ..copy state, terrain: Terrain.new(100, 100) }
  var drought = State { ..copy state, terrain: Terrain.new(0, 0) }
  for _ in 0..420 {
    tick(edit flood, edit rng)
    tick(edit drought, edit rng)
    expect all_evidence(flood) == all_evidence(drought)
    if flood.now % 30 == 0 { expect all_advice(flood) == all_advice(drought) }
  }

  expect flood.news.since(0, "ann", true) == drought.news.since(0, "ann", true)
  expect all_evidence(flood).all(case => case.testimony.is_empty())
  expect flood.announced_roads == State {}.announced_roads
}
