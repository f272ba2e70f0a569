// The county knows the real roads, and rewards the drivers who put the voice right about them.
import ./atlas { Stretch }
import ./shares { Share }
import ./state { State }
import ./terrain { Terrain }

// Looks at each road, once everyone has moved. `earlier` is the terrain of a minute ago.
pub fn inspect(edit state: State, earlier: Terrain, believed_roads: [Stretch]) {
  for stretch in Stretch.all {
    inspect_road(edit state, stretch, earlier, believed_roads.has(stretch))
  }
}

fn inspect_road(edit state: State, stretch: Stretch, earlier: Terrain, is_believed: Bool) {
  is_dry = state.terrain.is_dry(stretch)
  if is_dry != earlier.is_dry(stretch) {
    if state.rewards.swap_remove(stretch) is not none { announce_ending(edit state, stretch, []) }

    if is_believed != is_dry { post(edit state, stretch) }
  } else if is_believed == is_dry {
    posted = state.rewards.swap_remove(stretch) else return
    due = shares.divide(state.voice, stretch, is_dry, posted, state.now)
    announce_ending(edit state, stretch, due)
    pay(edit state, stretch, due)
  }
}

// Each change withdraws the reward for the last one, so a reward is always for the latest.
fn latest_change(state: State, stretch: Stretch) -> Text {
  if state.terrain.is_dry(stretch) { "reopened" } else { "flooded" }
}

fn post(edit state: State, stretch: Stretch) {
  state.rewards[stretch] = state.now
  change = latest_change(state, stretch)
  state.news.broadcast(
    "COUNTY: {stretch.label()} has {change}. There's a reward for convincing the voice."
  )
}

fn announce_ending(edit state: State, stretch: Stretch, due: [Share]) {
  fate: Text = match due {
    [] => "is withdrawn"
    [only] => "goes to {only.name}"
    else => "is shared by {due.size} drivers"
  }

  state.news.broadcast("COUNTY: The reward for {stretch.label()} {fate}.")
}

fn pay(edit state: State, stretch: Stretch, due: [Share]) {
  for share in due {
    if share.dollars == 0 { continue }
    var driver = state.driver(share.name)
    driver.cash += share.dollars
    state.news.tell(
      share.name,
      "COUNTY: You're paid ${share.dollars} for {stretch.label()}, and have ${driver.cash}.",
    )
    state.drivers.put(share.name, driver)
  }
}

pub fn list_rewards(state: State) -> Text {
  lines = state.rewards.entry_list().sorted_by(reward => reward.value).map(reward => {
    (stretch, age) = (reward.key, state.now - reward.value)
    "  {stretch.label().pad_end(17)} {latest_change(state, stretch)} {age} min ago"
  })

  if lines.is_empty() { return "The county has no rewards on offer." }
  "Rewards for convincing the voice:\n{lines.join("\n")}"
}
