// Unless a test says otherwise, it's about village-pub, which is under water from 40%.
import random
import ./clock
import ./helpers {
  add_driver, add_motorist, crowded_world, flood_at, lap_at_low_street, line_on_low_street,
  news_for, pass, pass_until, play, play_at, players, reopen_at, world_at,
}
import ./parcels { Parcel }
import ./evidence
import ./drivers

const flood_notice = "village-pub has flooded. There's a reward for convincing the voice."

const reopening_notice = "village-pub has reopened. There's a reward for convincing the voice."

const withdrawal = "The reward for village-pub is withdrawn."

fn at_the_village() -> State {
  var state = world_at(:village, 35)
  for name in ["cy", "di"] { add_driver(edit state, name, :village) }
  state
}

// Gives a driver this many checks, each on a road of its own, and none of them village-pub.
fn add_checks(edit state: State, name: Str, count: Size, was_right: Bool) {
  for stretch in Stretch.all.filter(stretch => stretch != :village_pub).first_items(count) {
    state.voice.hear(:driver(name), stretch, true, state.now)
    _ = state.voice.observe(:motorists, stretch, was_right, state.now)
  }
}

fn report_at(edit state: State, minute: Int, name: Str, words: Str) {
  expect play_at(edit state, minute, name, "report {words}").starts_with("VOICE: ")
}

fn retract_at(edit state: State, minute: Int, name: Str) {
  expect play_at(edit state, minute, name, "retract pub").starts_with("VOICE: Withdrawn.")
}

fn announcements(state: State) -> List<Text> {
  state.news.since(0, "ann", true)
    .filter_map(item => some(copy try item.strip_prefix("[radio] COUNTY: ")))
}

fn payments(state: State, name: Str) -> List<Text> {
  news_for(state, name).filter(item => item.starts_with("COUNTY: "))
}

// What ann, bo, cy and di have made.
fn gains(state: State) -> List<Int> {
  ["ann", "bo", "cy", "di"].map(name => state.driver(name).cash - 30)
}

// ## Posting

test "a reward is posted in the minute of a flood, and withdrawn if the road reopens" {
  var state = at_the_village()
  flood_at(edit state, 120)
  expect announcements(state) == [flood_notice] and state.rewards.get(:village_pub) == 120
  reopen_at(edit state, 123)
  expect announcements(state) == [flood_notice, withdrawal] and state.rewards.is_empty()
}

test "a reopening withdraws a reward that was about to be settled, and posts another" {
  var state = at_the_village()
  flood_at(edit state, 120)
  report_at(edit state, 122, "ann", "pub closed")
  reopen_at(edit state, 123)
  expect announcements(state) == [flood_notice, withdrawal, reopening_notice]
  expect state.driver("ann").cash == 30
}

test "nothing is posted for a flood that the voice already has right" {
  var state = at_the_village()
  report_at(edit state, 119, "ann", "pub closed")
  flood_at(edit state, 120)
  report_at(edit state, 120, "bo", "pub closed")
  report_at(edit state, 121, "bo", "pub open")
  pass_until(edit state, 131)
  expect announcements(state) == [] and state.rewards.is_empty()
}

// ## Settling

// Returns the world at minute 126, when ann's four reports have just been paid for.
fn after_one_reward() -> State {
  var state = at_the_village()
  flood_at(edit state, 120)
  for _ in 0..4 { report_at(edit state, 125, "ann", "pub closed") }
  expect gains(state) == [0, 0, 0, 0]
  pass(edit state, 1)
  state
}

test "a driver who convinces the voice is paid their trust in the next minute, and isn't checked" {
  state = after_one_reward()
  expect news_for(state, "ann") == ["COUNTY: You're paid $50 for village-pub, and have $80."]
  expect announcements(state) == [flood_notice, "The reward for village-pub goes to ann."]
  expect gains(state) == [50, 0, 0, 0] and state.rewards.is_empty()
  expect state.voice.record("ann") == evidence.Record.new()
}

test "there's no reward for undoing a later lie, for open water or for a road that never floods" {
  var state = after_one_reward()
  report_at(edit state, 130, "ann", "pub open")
  report_at(edit state, 135, "ann", "pub closed")
  _ = play(edit state, "ann", "drive farm")
  report_at(edit state, 140, "ann", "boatyard open")
  _ = play(edit state, "ann", "drive pub")
  report_at(edit state, 145, "ann", "chapel open")
  report_at(edit state, 150, "ann", "chapel closed")
  pass(edit state, 5)
  expect state.voice.believes(:farm_boatyard, state.now)
  expect announcements(state).size == 2 and gains(state) == [50, 0, 0, 0]
}

test "each driver who told the truth shares by their own trust, whoever tipped the balance" {
  var state = at_the_village()
  add_checks(edit state, "bo", 1, false)
  add_checks(edit state, "cy", 3, true)
  add_checks(edit state, "di", 10, true)
  report_at(edit state, 119, "di", "pub open")
  flood_at(edit state, 120)
  report_at(edit state, 121, "ann", "pub closed")
  report_at(edit state, 122, "bo", "pub closed")
  pass_until(edit state, 123)
  expect play(edit state, "ann", "why pub").contains("+30  in all")
  expect announcements(state) == [flood_notice]
  report_at(edit state, 124, "cy", "pub closed")
  pass_until(edit state, 125)
  expect gains(state) == [16, 11, 21, 0]
  expect announcements(state).last() == "The reward for village-pub is shared by 3 drivers."
}

test "a report from before the flood earns nothing, and nor does one that was taken back" {
  var state = at_the_village()
  add_checks(edit state, "di", 10, true)
  report_at(edit state, 118, "di", "pub open")
  report_at(edit state, 119, "ann", "pub closed")
  flood_at(edit state, 120)
  report_at(edit state, 120, "bo", "pub closed")
  report_at(edit state, 121, "bo", "pub open")
  report_at(edit state, 130, "di", "pub closed")
  expect announcements(state) == [flood_notice]
  pass_until(edit state, 131)
  expect gains(state) == [0, 0, 0, 100]
}

test "a report in the minute of the posting counts, though its driver has since set off" {
  var state = at_the_village()
  flood_at(edit state, 120)
  report_at(edit state, 120, "bo", "pub closed")
  _ = play(edit state, "bo", "drive farm")
  under_way = state.driver("bo")
  pass(edit state, 1)
  expect state.driver("bo") == drivers.Driver { ..under_way, cash: 80 }
}

test "a complaint settles a reward, at the trust that it leaves, and the motorists get no share" {
  has_reported = each(true, false)
  var state = at_the_village()
  add_checks(edit state, "ann", 2, false)
  pass_until(edit state, 112)
  add_motorist(edit state, :village_island, :pub)
  flood_at(edit state, 120)
  expect play(edit state, "ann", "why pub").contains("the motorists drove it 1 min ago")
  state.motorists = []
  pass_until(edit state, 121)
  if has_reported { report_at(edit state, 121, "ann", "pub closed") }
  add_motorist(edit state, :village_island, :pub)
  pass_until(edit state, 141)
  expect announcements(state) == [flood_notice]

  pass_until(edit state, 142)
  if has_reported {
    expect news_for(state, "ann") == [
      "VOICE: Your evidence on village-pub was borne out. My trust in you is 25.",
      "COUNTY: You're paid $25 for village-pub, and have $55.",
    ]
  } else {
    expect announcements(state) == [flood_notice, withdrawal] and gains(state) == [0, 0, 0, 0]
  }
}

test "a drive along a reopened road earns its reward, after the parcel is paid in full" {
  var state = world_at(:village, 45)
  pass_until(edit state, 269)
  add_motorist(edit state, :village_island, :pub)
  reopen_at(edit state, 300)
  expect announcements(state) == [reopening_notice]
  pass_until(edit state, 301)
  parcel = Parcel { contents: "a cake", to: :pub, pay: 40, tip_until: 300 }
  _ = state.drivers.update("ann", driver => { driver.parcel = parcel })
  _ = play(edit state, "ann", "drive pub")
  pass_until(edit state, 307)
  expect news_for(state, "ann") == [
    "You reach the Pub.",
    "Delivered! You're paid $40, and have $70.",
    "COUNTY: You're paid $50 for village-pub, and have $120.",
  ]
  expect state.driver("ann").cash == 120
}

test "a driver's own sinking earns the reward for a flood" {
  var state = at_the_village()
  flood_at(edit state, 120)
  for line in ["drive pub", "continue"] { _ = play(edit state, "cy", line) }
  pass(edit state, 12)
  expect gains(state) == [0, 0, 50, 0]
}

test "evidence that's six hours old earns nothing, though it's still on file" {
  (minute, expected) = each((480, [25, 25, 0, 0]), (481, [0, 50, 0, 0]))
  var state = at_the_village()
  flood_at(edit state, 120)
  report_at(edit state, 121, "ann", "pub closed")
  report_at(edit state, 121, "bo", "pub open")
  report_at(edit state, minute - 1, "bo", "pub closed")
  pass(edit state, 1)
  expect state.voice.dossier(:village_pub).entries.has(:driver("ann"))
  expect gains(state) == expected
}

test "a driver can be paid for two roads in one minute" {
  var state = at_the_village(), rng = random.new(1)
  state.terrain = Terrain.new(35, 100)
  while state.terrain.is_dry(:boatyard_village) { clock.tick(edit state, edit rng) }
  for words in ["pub closed", "boatyard closed"] { report_at(edit state, 75, "ann", words) }
  report_at(edit state, 75, "bo", "pub closed")
  pass(edit state, 1)
  expect gains(state) == [75, 25, 0, 0] and payments(state, "ann").size == 2
}

test "a share that rounds down to nothing isn't paid or mentioned" {
  (count, dollars) = each((50, 1), (51, 0), (60, 0))
  var state = at_the_village()
  names = List.filled_by(count, i => "van{i}")
  for name in names { add_driver(edit state, name, :village) }
  flood_at(edit state, 120)
  for name in names { report_at(edit state, 125, name, "pub closed") }
  pass_until(edit state, 130)
  expect announcements(state).last() == "The reward for village-pub is shared by {count} drivers."
  for name in names {
    expect state.driver(name).cash == 30 + dollars
    expect payments(state, name).is_empty() == (dollars == 0)
  }
}

test "in any game, the voice is just as it would be if no reward were ever paid" (seed: Int) {
  var state = crowded_world(:village, 40), twin = copy state, rng = random.new(seed)
  for _ in 0..90 {
    for name in players {
      line = line_on_low_street(state.driver(name).place, edit rng)
      expect play(edit state, name, line) == play(edit twin, name, line)
    }

    lap_at_low_street(edit state, edit rng)
    twin.terrain = state.terrain
    twin.rewards = Map()
    var twin_rng = copy rng
    clock.tick(edit state, edit rng)
    clock.tick(edit twin, edit twin_rng)
    expect players.all(name => state.voice.record(name) == twin.voice.record(name))
    for stretch in Stretch.all {
      expect state.voice.case_for(stretch, state.now) == twin.voice.case_for(stretch, twin.now)
    }
  }
}

// ## Retractions

test "a retracted report earns no share, and doesn't dilute the others" {
  var state = at_the_village()
  flood_at(edit state, 120)
  for name in players { report_at(edit state, 125, name, "pub closed") }
  retract_at(edit state, 125, "bo")
  pass_until(edit state, 126)
  expect gains(state) == [50, 0, 0, 0]
}

test "a reward stays on offer if every report is retracted before the county looks" {
  var state = at_the_village()
  flood_at(edit state, 120)
  for name in players { report_at(edit state, 125, name, "pub closed") }
  for name in players { retract_at(edit state, 125, name) }
  pass_until(edit state, 126)
  expect gains(state) == [0, 0, 0, 0] and state.rewards.get(:village_pub) == 120
}

test "a retraction that puts the voice right settles a reward, and earns none of it" {
  var state = world_at(:village, 45)
  for name in ["cy", "di"] { add_driver(edit state, name, :village) }
  add_checks(edit state, "di", 10, true)
  report_at(edit state, 299, "di", "pub closed")
  reopen_at(edit state, 300)
  report_at(edit state, 301, "ann", "pub open")
  expect play(edit state, "ann", "why pub").contains("-34  in all")
  retract_at(edit state, 310, "di")
  expect announcements(state) == [reopening_notice]

  seen = state.news.latest
  pass_until(edit state, 311)
  expect state.news.since(seen, "di", true) == [
    "[radio] VOICE: Good news. There is a road between the Village and the Pub.",
    "[radio] COUNTY: The reward for village-pub goes to ann.",
  ]
  expect gains(state) == [50, 0, 0, 0]
}

test "retracting a report that has been paid for keeps the money, and posts no new reward" {
  var state = after_one_reward()
  retract_at(edit state, 126, "ann")
  report_at(edit state, 130, "ann", "pub closed")
  pass_until(edit state, 135)
  expect gains(state) == [50, 0, 0, 0] and announcements(state).size == 2
}

// ## What players see

fn hints(edit state: State, name: Str) -> List<Text> {
  play(edit state, name, "look")
    .lines()
    .filter(line => line.contains("reward"))
    .map(line => copy line)
}

test "a reward is listed even for a busy driver, and suggested at each end of its road" {
  var state = at_the_village()
  _ = state.drivers.update("bo", driver => { driver.place = :pub })
  _ = play(edit state, "cy", "drive farm")
  flood_at(edit state, 120)
  pass_until(edit state, 125)
  _ = play(edit state, "di", "drive farm")
  expect play(edit state, "di", "rewards") == """
    Rewards for convincing the voice:
      village-pub       flooded 5 min ago
    """
  expect hints(edit state, "ann") == ["There's a reward for `report pub closed`."]
  expect hints(edit state, "bo") == ["There's a reward for `report village closed`."]
  expect hints(edit state, "cy") == [] and hints(edit state, "di") == []

  report_at(edit state, 125, "ann", "pub closed")
  pass(edit state, 1)
  expect play(edit state, "di", "rewards") == "The county has no rewards on offer."
  expect hints(edit state, "ann") == []
}

test "a reopening's reward takes the place of the flood's" {
  var state = at_the_village()
  flood_at(edit state, 120)
  report_at(edit state, 122, "ann", "pub closed")
  reopen_at(edit state, 123)
  expect play(edit state, "ann", "rewards") == """
    Rewards for convincing the voice:
      village-pub       reopened 0 min ago
    """
  expect hints(edit state, "ann") == ["There's a reward for `report pub open`."]
}

test "rewards are listed oldest first, and suggested in the order of the ways out" {
  var state = at_the_village(), rng = random.new(1)
  state.terrain = Terrain.new(35, 100)
  while state.terrain.is_dry(:village_island) { clock.tick(edit state, edit rng) }
  add_motorist(edit state, :village_island, :pub)
  _ = state.drivers.update("bo", driver => { driver.place = :chapel })
  report_at(edit state, 105, "bo", "orchard closed")
  pass(edit state, 1)
  expect play(edit state, "ann", "rewards") == """
    Rewards for convincing the voice:
      village-pub       flooded 91 min ago
      boatyard-village  flooded 31 min ago
      village-island    flooded 1 min ago
    """
  expect play(edit state, "ann", "look") == """
    09:46 at the Village. The reservoir is 70% full and rising.
      boatyard  5 km  flooded road  (the voice thinks you can drive it)
      farm      3 km  dry road
      island    3 km  flooded road  (the voice thinks you can drive it)
      pub       6 km  flooded road  (the voice thinks you can drive it)
    There's a reward for `report boatyard closed`.
    There's a reward for `report island closed`.
    There's a reward for `report pub closed`.
    In the water nearby: Mr Test. Try `tow`.
    You have $30. Your record is trust 50: 0 borne out, 0 contradicted.
    """
}
