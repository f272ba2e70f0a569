import ./clock
import ./helpers { play, world_at }
import ./motorists
import ./terrain { Level }

test "a command with the wrong words gets its own lines of the help" {
  var state = world_at(:pub, 0)
  expect play(edit state, "ann", "drive") == "drive PLACE          drive to a neighboring place"
  expect play(edit state, "ann", "report mill flooded").lines().size == 2
  expect play(edit state, "ann", "rewards pub").starts_with("rewards              list the ")
  expect play(edit state, "ann", "driv").starts_with("I don't understand that.")
}

test "help, look and map each have a short form" {
  (short, long) = each(("?", "help"), ("l", "look"), ("m", "map"))
  var state = world_at(:village, 35)
  expect play(edit state, "ann", short) == play(edit state, "ann", long)
}

test "a parked driver can't continue into the lake, but can stop with no guidance to end" {
  var state = world_at(:village, 35)
  expect play(edit state, "ann", "continue into the lake") == "You aren't at the water's edge."
  expect play(edit state, "ann", "stop") == "VOICE: Guidance has ended."
}

test "there's a route to where you are, but why needs the two ends of one stretch" {
  var state = world_at(:village, 35)
  expect play(edit state, "ann", "route village") == "VOICE: village, 0 km."
  expect play(edit state, "ann", "why mill dam")
    == "Name the two ends of one road. No single stretch joins the Mill to the Dam."
  expect play(edit state, "ann", "why village")
    == "Name the two ends of one road. No single stretch joins the Village to the Village."
}

type Minutes = Int where 0 <= it <= 15
type Step = act(is_ann: Bool, action: Action) | ask(Query) | wait(Minutes)

// Returns the change in the actor's cash, or 0 if the action was refused.
fn act(edit state: State, name: Str, action: Action) -> Int {
  var draft = copy state
  _ = perform(edit draft, name, action, state.now) catch _ { return 0 }
  change = draft.driver(name).cash - state.driver(name).cash
  state = draft
  change
}

// Adds up what the county has said that it paid this driver, since the news numbered `seen`.
fn rewards_since(state: State, seen: Int, name: Str) -> Int {
  state.news.since(seen, name, false)
    .filter_map(item => (try item.strip_prefix("COUNTY: You're paid $")).cut(' ').0.to_int())
    .sum()
}

// Runs a minute, and checks that only deliveries and rewards pay, and that no motorist drives on
// water.
fn run_a_minute(edit state: State, edit rng: random.Rng) {
  before = copy state
  clock.tick(edit state, edit rng)
  for name in ["ann", "bo"] {
    (earlier, later) = (before.driver(name), state.driver(name))
    rewards = rewards_since(state, before.news.latest, name)
    if earlier.parcel is some(parcel) and later.parcel is none {
      expect later.place == parcel.to
      expect later.cash == earlier.cash + parcel.payment(state.now) + rewards
    } else {
      expect later.cash == earlier.cash + rewards
    }
  }

  for i, motorist in state.motorists {
    if motorist.progress is :driving(leg, _) and motorist.progress != before.motorists[i].progress {
      expect state.terrain.is_dry(leg.stretch) and leg.from() == motorist.place
    }
  }
}

test "in any game, money only moves for a tow, a truck, a parcel or a reward" (
  start: Place,
  level: Level,
  steps: List<Step>,
) {
  var state = world_at(start, level), rng = random.new(level)
  state.motorists = motorists.crowd()
  for step in steps {
    match step {
      :act(is_ann, action) => {
        (actor, bystander) = if is_ann { ("ann", "bo") } else { ("bo", "ann") }
        before = state.driver(bystander)
        change = act(edit state, actor, action)
        expect state.driver(bystander) == before
        expect match action {
          :tow => change == 0 or change == 25
          :ford(_) => -15 <= change <= 0
          else => change == 0
        }
      }
      :ask(query) => expect (answer(state, "ann", query) catch refusal { refusal.reason }) != ""
      :wait(minutes) => for _ in 0..minutes { run_a_minute(edit state, edit rng) }
    }
  }
}
