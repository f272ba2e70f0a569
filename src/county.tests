// Unless a test says otherwise, it's about village-pub, which is under water from 40%.
import random
import ./clock
import ./helpers { pass, play, world_at }

const flood_notice = "village-pub has flooded. There's a reward for convincing the voice."

const reopening_notice = "village-pub has reopened. There's a reward for convincing the voice."

const withdrawal = "The reward for village-pub is withdrawn."

fn at_the_village() -> State { world_at(:village, 35) }

fn pass_until(edit state: State, minute: Int) { pass(edit state, minute - state.now) }

// Has the water cross the road in this minute, and then keeps it well clear of any road's level.
fn change_at(edit state: State, minute: Int, floods: Bool) {
  pass_until(edit state, minute - 1)
  var rng = random.new(minute)
  state.terrain = if floods { Terrain.new(39, 45) } else { Terrain.new(40, 35) }
  clock.tick(edit state, edit rng)
  expect state.terrain.is_dry(:village_pub) != floods
  state.terrain = Terrain.new(state.terrain.heading_for, state.terrain.heading_for)
}

fn flood_at(edit state: State, minute: Int) { change_at(edit state, minute, true) }

fn reopen_at(edit state: State, minute: Int) { change_at(edit state, minute, false) }

fn report_at(edit state: State, minute: Int, name: Str, words: Str) {
  pass_until(edit state, minute)
  expect play(edit state, name, "report {words}").starts_with("VOICE: ")
}

fn announcements(state: State) -> List<Text> {
  state.news.since(0, "ann", true)
    .filter_map(item => some(copy try item.strip_prefix("[radio] COUNTY: ")))
}

test "a reward is posted in the minute of a flood, and withdrawn if the road reopens" {
  var state = at_the_village()
  flood_at(edit state, 120)
  expect announcements(state) == [flood_notice] and state.rewards.get(:village_pub) == 120
  reopen_at(edit state, 123)
  expect announcements(state) == [flood_notice, withdrawal] and state.rewards.is_empty()
}

test "a reopening withdraws a reward that was about to be settled, and posts another" {
  var state = at_the_village()
  flood_at(edit state, 120)
  report_at(edit state, 122, "ann", "pub closed")
  reopen_at(edit state, 123)
  expect announcements(state) == [flood_notice, withdrawal, reopening_notice]
  expect state.driver("ann").cash == 30
}

test "nothing is posted for a flood that the voice already has right" {
  var state = at_the_village()
  report_at(edit state, 119, "ann", "pub closed")
  flood_at(edit state, 120)
  report_at(edit state, 120, "bo", "pub closed")
  report_at(edit state, 121, "bo", "pub open")
  pass_until(edit state, 131)
  expect announcements(state) == [] and state.rewards.is_empty()
}
