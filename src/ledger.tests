// A slow model of who is checked, what the motorists have shown and whom the county pays. It keeps
// all the evidence ever given, in order, and looks back through it at each complaint or settlement.
import random { Rng }
import ./atlas { Place, Stretch }
import ./clock
import ./evidence { Witness }
import ./helpers {
  crowded_world, lap_at_low_street, likely_line, line_on_low_street, play, players,
}
import ./state { State }
import ./terrain { Level, Terrain }

type Kind = journey | report | retraction

data Entry {
  witness: Witness,
  stretch: Stretch,
  is_open: Bool,
  at: Int,
  began: Int,  // when the traveler set off or went in
  kind: Kind = :journey,
}

data Check { name: Text, stretch: Stretch, was_right: Bool, at: Int }

data Offer { stretch: Stretch, at: Int }

data Ledger {
  entries: List<Entry> = [],
  checks: List<Check> = [],
  offers: List<Offer> = [],

  // For each motorist, when they last set off or went in, and how many entries there were then.
  departures: Map<Text, (Int, Int)> = Map(),
}

// After a retraction, a driver is saying nothing.
fn latest(entries: [Entry], witness: Witness, stretch: Stretch) -> Entry? {
  last = try entries.last_where(entry => entry.witness == witness and entry.stretch == stretch)
  if last.kind is :retraction { none } else { last }
}

fn stretch_toward(state: State, name: Str, word: Str) -> Stretch {
  atlas.legs_from(state.driver(name).place).first_where(way => way.to().name == word)?.stretch
    else panic("no way to {word}")
}

fn Ledger.check(edit self, name: Str, stretch: Stretch, was_right: Bool, now: Int) {
  if not @checks.any(one => one.name == name and one.stretch == stretch and now - one.at < 60) {
    @checks.push(Check { name, stretch, was_right, at: now })
  }
}

// The minutes of this driver's warnings on a stretch, in order.
fn Ledger.warnings(self, name: Str, stretch: Stretch) -> List<Int> {
  var minutes = List<Int>()
  for entry in @entries {
    if entry.witness != :driver(name) or entry.stretch != stretch { continue }
    if entry.kind is :report and not entry.is_open and minutes.all(at => entry.at - at >= 60) {
      minutes.push(entry.at)
    }
  }

  minutes
}

fn Ledger.journey(edit self, journey: Entry) {
  for name in players {
    word = latest(@entries, :driver(name), journey.stretch) else continue
    is_spared = journey.is_open
      and not word.is_open
      and @warnings(name, journey.stretch).any(at => journey.at - at < journey.stretch.km)
    if word.witness != journey.witness and journey.at - word.at < 60 and not is_spared {
      @check(name, journey.stretch, word.is_open == journey.is_open, journey.at)
    }
  }

  @entries.push(journey)
}

fn Ledger.complaint(edit self, motorist: Str, stretch: Stretch, now: Int) {
  (splash, entries_then) = @departures[motorist]
  for name in players {
    then = latest(@entries[..entries_then], :driver(name), stretch)
    since = latest(@entries, :driver(name), stretch)
    if then is some(word) and word.is_open and splash - word.at < 60 {
      @check(name, stretch, false, now)
    } else if since is some(word) and not word.is_open and now - word.at < 60 {
      @check(name, stretch, true, now)
    }
  }

  if latest(@entries, :motorists, stretch) is some(held) and held.began > splash { return }
  @entries.push(Entry { witness: :motorists, stretch, is_open: false, at: splash, began: splash })
}

fn Ledger.watch_command(edit self, edit state: State, name: Str, line: Str) {
  (motorists, now) = (copy state.motorists, state.now)
  reply = play(edit state, name, line)
  if line.words().list() is ["report", word, finding] and reply.starts_with("VOICE") {
    @entries.push(Entry {
      witness: :driver(name),
      stretch: stretch_toward(state, name, word),
      is_open: finding == "open",
      at: now,
      began: now,
      kind: :report,
    })
  }

  if line.words().list() is ["retract", word] and state.driver(name).activity is not :busy(_, _) {
    held = latest(@entries, :driver(name), stretch_toward(state, name, word))
    if held is some(entry) and entry.kind is :report and now - entry.at < 6 * 60 {
      expect reply.starts_with("VOICE: Withdrawn.")
      @entries.push(Entry { ..entry, kind: :retraction })
    } else {
      expect reply.starts_with("You have no report")
    }
  }

  for i, was in motorists {
    if was != state.motorists[i] and was.progress is :stranded(leg, since) and now - since < 20 {
      @complaint(was.name, leg.stretch, now)
    }
  }
}

fn Ledger.watch_minute(edit self, edit state: State, edit rng: Rng) {
  before = copy state
  clock.tick(edit state, edit rng)
  now = state.now
  for name in players {
    :busy(task, until) = before.driver(name).activity else continue
    if until == now and task is :driving(leg) | :fording(leg) | :sinking(leg) {
      is_open = task is not :sinking(_)
      @journey(Entry { witness: :driver(name), stretch: leg.stretch, is_open, at: now, began: now })
    }
  }

  for i, was in before.motorists {
    match was.progress {
      :driving(leg, until) if until == now => {
        began = @departures[was.name].0
        @journey(Entry { witness: :motorists, stretch: leg.stretch, is_open: true, at: now, began })
      }
      :stranded(leg, since) if now == since + 20 => @complaint(was.name, leg.stretch, now)
      else => {}
    }

    if was != state.motorists[i] { @departures[was.name] = (now, @entries.size) }
  }

  @watch_county(before, state)
}

// Returns the names of those who share a reward that's settled now.
fn Ledger.sharers(self, offer: Offer, is_open: Bool, now: Int) -> List<Text> {
  players.filter(name => {
    word = latest(@entries, :driver(name), offer.stretch) else return false
    word.is_open == is_open and word.at >= offer.at and now - word.at < 6 * 60
  })
}

fn Ledger.watch_county(edit self, before: State, state: State) {
  var owed = Map.of(players, name => (copy name, 0))
  for stretch in Stretch.all {
    is_open = state.terrain.is_dry(stretch)
    is_right = state.voice.believes(stretch, state.now) == is_open
    if is_open != before.terrain.is_dry(stretch) {
      @offers.retain(offer => offer.stretch != stretch)
      if not is_right { @offers.push(Offer { stretch, at: state.now }) }
    } else if is_right and @offers.find_where(offer => offer.stretch == stretch) is some(i) {
      offer = @offers.remove(i)
      names = @sharers(offer, is_open, state.now)
      for name in names { owed[name] += state.voice.record(name).trust() / names.size }
    }
  }

  for name in players {
    (was, driver) = (before.driver(name), state.driver(name))
    if was.parcel is some(parcel) and driver.parcel is none {
      owed[name] += parcel.payment(state.now)
    }

    expect driver.cash == was.cash + owed[name]
  }
}

fn Ledger.compare(self, state: State) {
  expect state.rewards.size == @offers.size
  expect @offers.all(offer => state.rewards[offer.stretch] == offer.at)

  for name in players {
    checks = @checks.filter(one => one.name == name)
    record = state.voice.record(name)
    expect record.borne_out() == checks.last_items(10).count(one => one.was_right)
    expect record.contradicted() == checks.last_items(10).count(one => not one.was_right)
  }

  for stretch in Stretch.all {
    shown = state.voice.dossier(stretch).entries
      .get(:motorists)
      .map(one => (one.finding.is_open, Int(one.at)))
    expect shown == latest(@entries, :motorists, stretch).map(one => (some(one.is_open), one.at))
  }
}

test "in any game, the drivers' records and the motorists' evidence are as the ledger has them" (
  start: Place,
  level: Level,
  seed: Int,
) {
  var state = crowded_world(start, level), rng = random.new(seed), ledger = Ledger {}
  for _ in 0..150 {
    for _ in 0..3 {
      name = players[rng.below(players.size)]
      line = likely_line(state.driver(name).place, edit rng)

      // Ann stays where she is, so that her story often changes between a splash and its complaint.
      if name != "ann" or line.cut(' ').0 is "tow" | "report" | "retract" {
        ledger.watch_command(edit state, name, line)
      }
    }

    // The water jumps about, so that roads often reopen in that time too.
    if rng.below(8) == 0 { state.terrain = Terrain.new(rng.below(101), rng.below(101)) }
    ledger.watch_minute(edit state, edit rng)
    ledger.compare(state)
  }
}

test "in any game, the rewards and their payments are as the ledger has them" (seed: Int) {
  var state = crowded_world(:village, 40), rng = random.new(seed), ledger = Ledger {}
  for _ in 0..120 {
    for name in players {
      line = line_on_low_street(state.driver(name).place, edit rng)
      ledger.watch_command(edit state, name, line)
    }

    lap_at_low_street(edit state, edit rng)
    ledger.watch_minute(edit state, edit rng)
    ledger.compare(state)
  }
}
