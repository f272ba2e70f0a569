// The county knows the real roads, and rewards the drivers who put the voice right about them.
import ./atlas { Stretch }
import ./drivers { has_gained }
import ./shares { Settlement, Share }
import ./state { State }
import ./terrain { Terrain }

// Looks at each road, once everyone has moved. `earlier` is the terrain of a minute ago.
pub fn inspect(edit state: State, earlier: Terrain, believed_roads: [Stretch]) {
  proved require state.voice.believes_just(believed_roads, state.now)

  // It tells the voice nothing.
  claim identical(state, State {
    ..old state,
    rewards: state.rewards,
    drivers: state.drivers,
    news: state.news,
  })

  claim every stretch: Stretch {
    state.rewards.get(stretch) == state.inspection(old state.rewards, earlier).reward_left(stretch)
  }

  claim every name: Text {
    earnings = state.inspection(old state.rewards, earlier).earnings(name, Stretch.all)
    has_gained((old state.drivers).row(name), state.drivers.row(name), earnings)
  }

  spec inspection = state.inspection(state.rewards, earlier)
  for done, stretch in Stretch.all {
    invariant every other: Stretch {
      state.rewards.get(other)
        == if Int(other) < done {
          inspection.reward_left(other)
        } else {
          inspection.rewards.get(other)
        }
    }

    invariant every name: Text {
      earnings = inspection.earnings(name, Stretch.all[..done])
      has_gained((old state.drivers).row(name), state.drivers.row(name), earnings)
    }

    inspect_road(edit state, stretch, earlier, believed_roads.has(stretch))
  }
}

fn inspect_road(edit state: State, stretch: Stretch, earlier: Terrain, is_believed: Bool) {
  proved require is_believed == (state.voice.balance(stretch, state.now) > 0)
  claim identical(state, State {
    ..old state,
    rewards: state.rewards,
    drivers: state.drivers,
    news: state.news,
  })

  claim state.rewards.get(stretch)
    == state.inspection(old state.rewards, earlier).reward_left(stretch)
  claim every other: Stretch {
    other == stretch or state.rewards.get(other) == (old state.rewards).get(other)
  }

  claim every name: Text {
    payment = state.inspection(old state.rewards, earlier).payment(name, stretch)
    has_gained((old state.drivers).row(name), state.drivers.row(name), payment)
  }

  is_dry = state.terrain.is_dry(stretch)
  if is_dry != earlier.is_dry(stretch) {
    if state.rewards.swap_remove(stretch) is not none { announce_ending(edit state, stretch, []) }

    if is_believed != is_dry { post(edit state, stretch) }
  } else if is_believed == is_dry {
    posted = state.rewards.swap_remove(stretch) else return
    due = Settlement { stretch, is_dry, posted, now: state.now }.divide(state.voice)
    announce_ending(edit state, stretch, due)
    pay(edit state, stretch, due)
  }
}

// Each change withdraws the reward for the last one, so a reward is always for the latest.
fn latest_change(state: State, stretch: Stretch) -> Text {
  if state.terrain.is_dry(stretch) { "reopened" } else { "flooded" }
}

fn post(edit state: State, stretch: Stretch) {
  state.rewards[stretch] = state.now
  change = latest_change(state, stretch)
  state.news.broadcast(
    "COUNTY: {stretch.label()} has {change}. There's a reward for convincing the voice.",
    state.now,
  )
}

fn announce_ending(edit state: State, stretch: Stretch, due: [Share]) {
  fate: Text = match due {
    [] => "is withdrawn"
    [only] => "goes to {only.name}"
    else => "is shared by {due.size} drivers"
  }

  state.news.broadcast("COUNTY: The reward for {stretch.label()} {fate}.", state.now)
}

fn pay(edit state: State, stretch: Stretch, due: [Share]) {
  proved require due.all_distinct(share => share.name)
  claim identical(state, State { ..old state, drivers: state.drivers, news: state.news })
  claim every share in due {
    has_gained((old state.drivers).row(share.name), state.drivers.row(share.name), share.dollars)
  }

  claim every name: Text {
    due.any(share => share.name == name) or state.drivers.row(name) == (old state.drivers).row(name)
  }

  for share in due {
    if share.dollars == 0 { continue }
    var driver = state.driver(share.name)
    driver.cash += share.dollars
    state.news.tell(
      share.name,
      "COUNTY: You're paid ${share.dollars} for {stretch.label()}, and have ${driver.cash}.",
      state.now,
    )
    state.drivers.put(share.name, driver)
  }
}

pub fn list_rewards(state: State) -> Text {
  lines = state.rewards.entry_list().sorted_by(reward => reward.value).map(reward => {
    (stretch, age) = (reward.key, state.now - reward.value)
    "  {stretch.label().pad_end(17)} {latest_change(state, stretch)} {age} min ago"
  })

  if lines.is_empty() { return "The county has no rewards on offer." }
  "Rewards for convincing the voice:\n{lines.join("\n")}"
}
