// Lets a test play in a world of its own, with no server.
import random { Rng }
import ./accounts { Name }
import ./atlas { Leg, Place, Stretch }
import ./clock
import ./commands
import ./motorists { Motorist }
import ./state { State }
import ./terrain { Level, Terrain }

pub const players: List<Text> = ["ann", "bo"]

// Returns a world in which ann and bo are at the same place, and there are no motorists.
pub fn world_at(place: Place, level: Level) -> State {
  var state = State { terrain: Terrain.new(level, level), motorists: [] }
  for name in players { add_driver(edit state, name, place) }
  state
}

pub fn add_driver(edit state: State, name: Str, place: Place) {
  state.sign_up(Name.of(name) else panic("a bad name"), "key")
  _ = state.drivers.update(name, driver => { driver.place = place })
}

// Adds a motorist who reaches the first end of a stretch in a minute, and asks the voice the way.
pub fn add_motorist(edit state: State, arriving_by: Stretch, destination: Place) {
  leg = Leg { stretch: arriving_by, is_reversed: true }
  state.motorists.push(Motorist {
    name: "Mr Test",
    place: leg.from(),
    destination,
    progress: :driving(leg, state.now + 1),
  })
}

// Lets time pass, while the water stays where it is.
pub fn pass(edit state: State, minutes: Int) {
  terrain = copy state.terrain
  var rng = random.new(state.now)
  for _ in 0..minutes {
    clock.tick(edit state, edit rng)
    state.terrain = terrain
  }
}

pub fn pass_until(edit state: State, minute: Int) { pass(edit state, minute - state.now) }

pub fn flood_at(edit state: State, minute: Int) { change_low_street_at(edit state, minute, true) }

pub fn reopen_at(edit state: State, minute: Int) { change_low_street_at(edit state, minute, false) }

// Has the water cross village-pub in this minute, and then keeps it well clear of any road's level.
fn change_low_street_at(edit state: State, minute: Int, floods: Bool) {
  require minute % 3 == 0  // The water only moves in every third minute.

  pass_until(edit state, minute - 1)
  var rng = random.new(minute)
  state.terrain = if floods { Terrain.new(39, 45) } else { Terrain.new(40, 35) }
  clock.tick(edit state, edit rng)
  expect state.terrain.is_dry(:village_pub) != floods
  state.terrain = Terrain.new(state.terrain.heading_for, state.terrain.heading_for)
}

// Runs a line as the server does, and returns the reply.
pub fn play(edit state: State, name: Str, line: Str) -> Text {
  var draft = copy state
  reply = run(edit draft, name, line) catch refusal { return refusal.reason }
  state = draft
  reply
}

pub fn play_at(edit state: State, minute: Int, name: Str, line: Str) -> Text {
  pass_until(edit state, minute)
  play(edit state, name, line)
}

fn run(edit state: State, name: Str, line: Str) -> Text {
  match commands.parse(line.words().map(word => copy word)) {
    :query(query) => commands.answer(state, name, query)
    :action(action) => commands.perform(edit state, name, action, state.now)
    :radio(_) | :quit => ""
  }
}

pub fn news_for(state: State, name: Str) -> List<Text> { state.news.since(0, name, false) }

pub fn trust(state: State, name: Str) -> Int { state.voice.record(name).trust() }

// ## Random games

// Returns a world with its whole crowd, in which ann and bo can afford to take the truck often.
pub fn crowded_world(place: Place, level: Level) -> State {
  var state = world_at(place, level)
  state.motorists = motorists.crowd()
  for name in players {
    _ = state.drivers.update(name, driver => { driver.cash = 300 })
  }

  state
}

// Returns a command that's likely to be accepted from a driver at this place.
pub fn likely_line(place: Place, edit rng: Rng) -> Text {
  ways = atlas.legs_from(place)
  next = ways[rng.below(ways.size)].to().name
  far = Place.all[rng.below(Place.all.size)].name
  lines: List<Text> = [
    "report {next} open",
    "report {next} closed",
    "retract {next}",
    "drive {next}",
    "ford {next}",
    "go {far}",
    "go",
    "ford",
    "continue",
    "tow",
    "job",
    "stop",
  ]

  copy lines[rng.below(lines.size)]
}

// Has each player try a likely command.
pub fn take_turns(edit state: State, edit rng: Rng) {
  for name in players {
    line = likely_line(state.driver(name).place, edit rng)
    _ = play(edit state, name, line)
  }
}

// Steers the water so that village-pub floods and reopens every few minutes.
pub fn lap_at_low_street(edit state: State, edit rng: Rng) {
  state.terrain = Terrain.new(state.terrain.level, 38 + rng.below(4))
}

// Returns a command that keeps a driver at one end of village-pub or the other.
pub fn line_on_low_street(place: Place, edit rng: Rng) -> Text {
  next = if place == :pub { "village" } else { "pub" }
  lines: List<Text> = [
    "report {next} open",
    "report {next} closed",
    "retract {next}",
    "drive {next}",
    "ford {next}",
    "continue",
    "tow",
  ]

  // Most are reports or retractions, since the others keep a driver busy.
  copy lines[rng.below(if rng.below(4) == 0 { lines.size } else { 3 })]
}
