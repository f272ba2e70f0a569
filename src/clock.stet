// Moves the world on, a minute at a time.
import random { Rng }
import tasks
import server/rules
import ./driving
import ./state { database, State }

pub fn tick(edit state: State, edit rng: Rng) {
  state.now += 1
  state.terrain.advance(state.now, edit rng)
  driving.advance(edit state)
  if state.now % 60 == 0 { state.voice.forget_faded(state.now) }
}

// Runs until it's canceled. The world stands still for as long as it can't be saved.
pub fn run(minute: Duration) {
  var is_failing = false
  while tasks.sleep(minute) is :woke {
    seed = Random.below(1 << 53)
    database.change(rules.no_caller(), (state, _) => {
      var rng = random.new(seed)
      tick(edit state, edit rng)
    }) catch e {
      if not is_failing and not tasks.is_canceled() { Log.line("can't save the world: {e}") }
      is_failing = true
      continue
    }

    is_failing = false
  }
}
