// Moves the world on, a minute at a time.
import random { Rng }
import tasks
import server/rules
import ./arrivals
import ./atlas { Stretch }
import ./county
import ./drivers
import ./lessons
import ./speech
import ./state { database, State }
import ./traffic

pub fn tick(edit state: State, edit rng: Rng) {
  // The voice learns of each journey that ends, and of nothing else, wherever the water is.
  claim state.now == old state.now + 1
  claim lessons.explain(
    lessons.of_minute(
      (old state.drivers).entries(),
      old state.motorists,
      old state.splashes,
      state.now,
    ),
    old state.voice,
    state.voice,
    state.now,
  )

  // Nobody's cash moves, except for a parcel that has just reached its address, and for rewards.
  claim every name: Text {
    rewards = state.inspection(old state.rewards, old state.terrain).earnings(name, Stretch.all)
    drivers.is_settled((old state.drivers).row(name), state.drivers.row(name), state.now, rewards)
  }

  claim every name: Text {
    drivers.tow_leaves_van_alone((old state.drivers).row(name), state.drivers.row(name))
  }

  claim every stretch: Stretch {
    state.rewards.get(stretch)
      == state.inspection(old state.rewards, old state.terrain).reward_left(stretch)
  }

  claim state.splashes.cover(state.motorists, state.now)
  claim state.splashes.follow_from(old state.splashes, state.voice, state.now)

  state.now += 1
  state.news.forget_old(state.now)
  spec of_drivers = lessons.of_drivers(state.drivers.entries(), state.now)
  spec of_crowd = lessons.of_motorists(state.motorists, state.splashes, state.now)
  earlier = copy state.terrain
  state.terrain.advance(state.now, edit rng)
  arrivals.advance(edit state)
  spec after_drivers = state.voice
  traffic.advance(edit state, edit rng)
  proof lessons.one_after_another(
    of_drivers,
    of_crowd,
    old state.voice,
    after_drivers,
    state.voice,
    state.now,
  )
  spec after_crowd = state.voice

  // Weighing a full valley's evidence is slow, so the radio and the county share the result.
  roads = state.voice.believed_roads(state.now)
  announce_changes_of_mind(edit state, roads)
  if state.now % 60 == 0 { state.voice.forget_faded(state.now) }
  proof lessons.one_after_another(
    of_drivers + of_crowd,
    lessons.of_hour(state.now),
    old state.voice,
    after_crowd,
    state.voice,
    state.now,
  )
  state.note_splashes()
  county.inspect(edit state, earlier, roads)
}

fn announce_changes_of_mind(edit state: State, roads: [Stretch]) {
  for stretch in Stretch.all {
    if roads.has(stretch) != state.announced_roads.has(stretch) {
      state.news.broadcast(speech.change_of_mind(stretch, roads.has(stretch)), state.now)
    }
  }

  state.announced_roads = roads
}

// Runs until it's canceled. The world stands still for as long as it can't be saved.
pub fn run(minute: Duration) {
  var is_failing = false
  while tasks.sleep(minute) is :woke {
    seed = Random.below(1 << 53)
    database.change(rules.no_caller(), (state, _) => {
      var rng = random.new(seed)
      tick(edit state, edit rng)
    }) catch e {
      if not is_failing and not tasks.is_canceled() { Log.line("can't save the world: {e}") }
      is_failing = true
      continue
    }

    is_failing = false
  }
}
