// The navigation voice: the evidence that it has received, what it believes, and how it plans.
import server/store
import ./atlas { Place, Stretch }
import ./evidence { Dossier, Entry, Finding, Minute, Outcome, Record, Trust, Witness }
import ./routes { Route }

// The old survey never fades, so the voice falls back on it when other evidence does.
pub const survey_weight = 15

pub const trust_in_motorists = 30

pub type Voice {
  dossiers: store.Table<Text, Dossier> = store.Table(),  // by the stretch's name
  records: store.Table<Text, Record> = store.Table(),    // by the driver's name
}

pub Voice is store.Tables

pub fn Voice.new() -> Voice { Voice {} }

pub fn Voice.dossier(self, stretch: Stretch) -> Dossier {
  claim if @dossiers.row(stretch.name) is some(saved) {
    identical(result, saved)
  } else {
    result.entries.is_empty()
  }

  @dossiers.get(stretch.name) else Dossier.new()
}

pub fn Voice.record(self, name: Str) -> Record {
  claim if @records.row(name) is some(saved) {
    result == saved
  } else {
    result.history().is_empty()
  }

  @records.get(name) else Record.new()
}

pub fn Voice.trust(self, witness: Witness) -> Trust {
  claim result == if witness is :driver(name) { @record(name).trust() } else { 30 }

  match witness {
    :driver(name) => @record(name).trust()
    :motorists => trust_in_motorists
  }
}

// ## Receiving evidence

// Takes a witness's word for it.
pub fn Voice.hear(edit self, witness: Witness, stretch: Stretch, is_open: Bool, now: Minute) {
  // Talk changes nobody's record, and nothing that's known about another stretch.
  claim identical(@records, old @records)
  claim every other: Stretch {
    other == stretch or identical(@dossier(other), (old self).dossier(other))
  }

  // Nor does it touch anyone else's entry, or earn this witness an early check.
  claim every other: Witness {
    other == witness
      or @dossier(stretch).entries.get(other) == (old self).dossier(stretch).entries.get(other)
  }

  claim @dossier(stretch).last_check_of(witness)
    == (old self).dossier(stretch).last_check_of(witness)

  // It takes the place of whatever this witness said before, and counts once.
  claim @dossier(stretch).story_of(witness) is some((finding, at))
    and at == now
    and if is_open { finding is :said_open } else { finding is :said_closed }
  claim @balance(stretch, now)
    == (old self).balance_without(witness, stretch, now)
      + if is_open { @trust(witness) } else { -@trust(witness) }

  var dossier = @dossier(stretch)
  dossier.file(witness, if is_open { :said_open } else { :said_closed }, now)
  @dossiers.put(stretch.name, dossier)
}

// Withdraws a driver's report. Returns false if they have none there to retract.
pub fn Voice.retract(edit self, name: Str, stretch: Stretch, now: Minute) -> Bool {
  spec was = (old self).dossier(stretch)
  claim result == was.can_retract(name, now)
  claim result or identical(self, old self)

  // It changes nobody's record, and no other evidence.
  claim identical(@records, old @records)
  claim every other: Stretch {
    other == stretch or identical(@dossier(other), (old self).dossier(other))
  }

  claim every other: Witness {
    other == :driver(name) or @dossier(stretch).entries.get(other) == was.entries.get(other)
  }

  // From now on, it's as if the driver had said nothing there.
  claim if result {
    every later: Minute {
      @balance(stretch, later) == (old self).balance_without(:driver(name), stretch, later)
        and not @dossier(stretch).was_vouching(name, later)
        and every traveler: Witness, got_through: Bool {
          journey = Outcome.journey(traveler, got_through, stretch.km)
          @dossier(stretch).verdict_on(:driver(name), journey, later) is none
        }
    }
  }

  // But it's no way out of the blame for a splash, and no way to an early check.
  claim every vouchers: Set<Text>, later: Minute {
    if vouchers.has(name) {
      @dossier(stretch).verdict_on(:driver(name), :complaint(vouchers), later)
        == was.verdict_on(:driver(name), :complaint(vouchers), later)
    }
  }

  claim @dossier(stretch).last_check_of(:driver(name)) == was.last_check_of(:driver(name))

  var dossier = @dossier(stretch)
  if not dossier.retract(name, now) { return false }
  @dossiers.put(stretch.name, dossier)
  true
}

// Whether each driver who was due a check has had just one, and every other record is as it was.
// The time of each check is noted, so nothing else here can check them for an hour. Everyone's last
// warning stays as it was.
spec fn Voice.has_checked(
  self,
  before: Voice,
  stretch: Stretch,
  outcome: Outcome,
  now: Minute,
) -> Bool {
  (every name: Text {
    match before.dossier(stretch).verdict_on(:driver(name), outcome, now) {
      some(was_right) =>
        @record(name).history() == evidence.with_latest(before.record(name).history(), was_right)
      none => @record(name) == before.record(name)
    }
  })
    and every witness: Witness {
      if before.dossier(stretch).verdict_on(witness, outcome, now) is none {
        @dossier(stretch).last_check_of(witness) == before.dossier(stretch).last_check_of(witness)
      } else {
        @dossier(stretch).last_check_of(witness) == now
      }
    }
    and every witness: Witness {
      @dossier(stretch).last_warning_of(witness) == before.dossier(stretch).last_warning_of(witness)
    }
}

// Notes a journey, and checks other drivers' recent evidence against it. Returns each driver who
// was checked, and whether they were borne out.
pub fn Voice.observe(
  edit self,
  traveler: Witness,
  stretch: Stretch,
  got_through: Bool,
  now: Minute,
) -> List<(Text, Bool)> {
  // A journey takes the place of whatever this witness showed before, too.
  claim @dossier(stretch).entries.get(traveler) is some(entry)
    and entry.finding.is_open == got_through
    and entry.finding is :got_through | :sank
    and entry.at == now

  // It adds nothing under any other name, and can't improve the traveler's own record.
  claim every other: Witness {
    other == traveler
      or @dossier(stretch).story_of(other) == (old self).dossier(stretch).story_of(other)
  }

  claim if traveler is :driver(name) { @records.row(name) == (old @records).row(name) }

  // It says nothing about another stretch.
  claim every other: Stretch {
    other == stretch or identical(@dossier(other), (old self).dossier(other))
  }

  // It makes the checks that are due, and returns just those.
  claim @has_checked(old self, stretch, :journey(traveler, got_through, stretch.km), now)
  claim (old self).dossier(stretch)
    .gives_verdicts(result, :journey(traveler, got_through, stretch.km), now)

  // A dossier can hold an entry for every driver, so it's edited in place.
  if not @dossiers.has(stretch.name) { @dossiers.put(stretch.name, Dossier.new()) }
  edit dossier = @dossiers.get_to_edit(stretch.name) else panic("it was just added")
  verdicts = dossier.check_against(:journey(traveler, got_through, stretch.km), now)
  dossier.file(traveler, if got_through { :got_through } else { :sank }, now)
  prove @dossiers.differs_only_at(old @dossiers, stretch.name)

  @add_to_records(verdicts)
  verdicts
}

// Notes that a motorist went in at `splash`, on the word of `vouchers`. Returns each driver who was
// checked, and whether they were borne out.
pub fn Voice.hear_complaint(
  edit self,
  stretch: Stretch,
  splash: Minute,
  vouchers: Set<Text>,
  now: Minute,
) -> List<(Text, Bool)> {
  // The sinking is dated from the splash, and never takes the place of newer evidence.
  claim if (old self).dossier(stretch).entries.get(:motorists) is some(held)
      and held.began_after(splash, stretch.km) {
    @dossier(stretch).story_of(:motorists) == (held.finding, held.at)
  } else {
    @dossier(stretch).story_of(:motorists) == (Finding.sank, splash)
  }

  // It alters no driver's story, and says nothing about another stretch.
  claim every witness: Witness {
    witness is :motorists
      or @dossier(stretch).story_of(witness) == (old self).dossier(stretch).story_of(witness)
  }

  claim every other: Stretch {
    other == stretch or identical(@dossier(other), (old self).dossier(other))
  }

  claim @has_checked(old self, stretch, :complaint(vouchers), now)
  claim (old self).dossier(stretch).gives_verdicts(result, :complaint(vouchers), now)

  if not @dossiers.has(stretch.name) { @dossiers.put(stretch.name, Dossier.new()) }
  edit dossier = @dossiers.get_to_edit(stretch.name) else panic("it was just added")
  verdicts = dossier.check_against(:complaint(vouchers), now)
  dossier.file_splash(splash, stretch.km)
  prove @dossiers.differs_only_at(old @dossiers, stretch.name)

  @add_to_records(verdicts)
  verdicts
}

fn Voice.add_to_records(edit self, verdicts: [(Text, Bool)]) {
  proved require verdicts.all_distinct(verdict => verdict.0)
  claim identical(@dossiers, old @dossiers)
  claim every name: Text, was_right: Bool {
    if verdicts.has((name, was_right)) {
      @record(name) == (old self).record(name).with_check(was_right)
    }
  }

  claim every name: Text {
    verdicts.has((name, true))
      or verdicts.has((name, false))
      or @records.row(name) == (old @records).row(name)
  }

  for done, (name, was_right) in verdicts {
    invariant every other: Text {
      verdicts[..done].any(verdict => verdict.0 == other)
        or @records.row(other) == (old @records).row(other)
    }

    @records.put(name, @record(name).with_check(was_right))
  }
}

pub fn Voice.forget_faded(edit self, now: Minute) {
  // It drops the entries that are six hours old, and nothing else.
  claim identical(@records, old @records)
  claim every stretch: Stretch, witness: Witness {
    @dossier(stretch).entries.get(witness) == (old self).dossier(stretch).unfaded(witness, now)
  }

  // That makes no difference to what the voice believes, now or later.
  claim every stretch: Stretch, later: Minute {
    if later >= now {
      @balance(stretch, later) == (old self).balance(stretch, later)
    }
  }

  for done, stretch in Stretch.all {
    invariant every other: Stretch, witness: Witness {
      if Int(other) < done {
        @dossier(other).entries.get(witness) == (old self).dossier(other).unfaded(witness, now)
      }
    }

    invariant every other: Stretch {
      if Int(other) < done {
        @dossier(other).is_rest_of((old self).dossier(other), now)
      } else {
        identical(@dossier(other), (old self).dossier(other))
      }
    }

    _ = @dossiers.update(stretch.name, dossier => dossier.forget_faded(now))
  }
}

// ## Belief

// One witness's part in the voice's belief about a stretch. The weight is negative if it's against.
pub data Testimony { witness: Witness, entry: Entry, weight: Int }

spec fn Voice.vote(self, witness: Witness, entry: Entry, now: Minute) -> Int {
  weight = evidence.weight(@trust(witness), entry.at, now)
  match entry.finding {
    :said_open | :got_through => weight
    :said_closed | :sank => -weight
    :retracted => 0
  }
}

spec fn survey_vote(stretch: Stretch) -> Int {
  if stretch.survey_name is none { 0 } else { 15 }
}

// The weight of the evidence for a road, less the weight against it.
pub spec fn Voice.balance(self, stretch: Stretch, now: Minute) -> Int {
  survey_vote(stretch)
    + @dossier(stretch).entries.entry_list().sum(pair => @vote(pair.key, pair.value, now))
}

// What the balance would be if this witness had never been heard from.
pub spec fn Voice.balance_without(self, witness: Witness, stretch: Stretch, now: Minute) -> Int {
  entry = @dossier(stretch).entries.get(witness) else return @balance(stretch, now)
  @balance(stretch, now) - @vote(witness, entry, now)
}

// All that the voice decides by. It's also what a player who asks why is shown.
pub data Case { survey: Int, testimony: List<Testimony> }

pub fn Case.is_convincing(self) -> Bool { @survey + @testimony.sum(one => one.weight) > 0 }

pub fn Voice.case_for(self, stretch: Stretch, now: Minute) -> Case {
  claim result.survey + result.testimony.sum(one => one.weight) == @balance(stretch, now)

  // Nobody testifies twice, or for more than their record allows.
  claim result.testimony.all_distinct(one => one.witness)
  claim every one in result.testimony { one.weight.abs() <= @trust(one.witness) }

  // Each entry on file is there with its own weight, and nothing else is.
  claim result.survey == survey_vote(stretch)
  claim result.testimony.size == @dossier(stretch).entries.size
  claim every one in result.testimony {
    @dossier(stretch).entries.get(one.witness) == one.entry
      and one.weight == @vote(one.witness, one.entry, now)
  }

  testimony = @dossier(stretch).entries.entry_list().map(pair => {
    weight = evidence.weight(@trust(pair.key), pair.value.at, now)
    Testimony {
      witness: pair.key,
      entry: pair.value,
      weight: match pair.value.finding.is_open {
        some(true) => weight
        some(false) => -weight
        none => 0
      },
    }
  })

  Case { survey: if stretch.survey_name is none { 0 } else { survey_weight }, testimony }
}

// In a tie, the voice plays safe and doesn't believe in the road.
pub fn Voice.believes(self, stretch: Stretch, now: Minute) -> Bool {
  claim result == (@balance(stretch, now) > 0)

  @case_for(stretch, now).is_convincing()
}

// ## Planning

pub fn Voice.believed_roads(self, now: Minute) -> List<Stretch> {
  claim every stretch: Stretch { result.has(stretch) == (@balance(stretch, now) > 0) }

  Stretch.all.filter(stretch => @believes(stretch, now))
}

pub spec fn Voice.believes_just(self, roads: [Stretch], now: Minute) -> Bool {
  every stretch: Stretch { roads.has(stretch) == (@balance(stretch, now) > 0) }
}

// Whether these legs lead from one place to the other, on roads that the evidence favors.
pub spec fn Voice.is_believed_route(
  self,
  legs: [atlas.Leg],
  from: Place,
  to: Place,
  now: Minute,
) -> Bool {
  routes.connects(legs, from, to) and every leg in legs { @balance(leg.stretch, now) > 0 }
}

pub spec fn Voice.is_shortest_route(
  self,
  legs: [atlas.Leg],
  from: Place,
  to: Place,
  now: Minute,
) -> Bool {
  @is_believed_route(legs, from, to, now) and every other: List<atlas.Leg> {
    if @is_believed_route(other, from, to, now) { routes.length(legs) <= routes.length(other) }
  }
}

pub spec fn Voice.has_no_route(self, from: Place, to: Place, now: Minute) -> Bool {
  every legs: List<atlas.Leg> { not @is_believed_route(legs, from, to, now) }
}

spec fn Voice.begins_shortest_route(
  self,
  leg: atlas.Leg,
  from: Place,
  to: Place,
  now: Minute,
) -> Bool {
  any legs: List<atlas.Leg> {
    legs.first() == leg and @is_shortest_route(legs, from, to, now)
  }
}

pub fn Voice.route(self, from: Place, to: Place, now: Minute) -> Route? uses nothing {
  claim if result is some(route) {
    @is_believed_route(route.legs, from, to, now) and route.km == routes.length(route.legs)
  }

  claim every other: List<atlas.Leg> {
    if @is_believed_route(other, from, to, now) {
      result is some(route) and route.km <= routes.length(other)
    }
  }

  @route_over(@believed_roads(now), from, to, now)
}

// Plans on believed roads that have already been worked out, so that travelers can share that work.
pub fn Voice.route_over(self, roads: [Stretch], from: Place, to: Place, now: Minute) -> Route?
    uses nothing {
  proved require @believes_just(roads, now)
  claim match result {
    some(route) => @is_shortest_route(route.legs, from, to, now)
      and route.km == routes.length(route.legs)
      and if route.legs.first() is some(leg) {
        @begins_shortest_route(leg, from, to, now)
      } else {
        from == to
      }
    none => @has_no_route(from, to, now)
  }

  routes.shortest(atlas.legs_of(roads), from, to)
}

// Whether this is the leg that the voice itself picks, so the terrain can't even settle a tie.
pub spec fn Voice.points_along(self, leg: atlas.Leg, from: Place, to: Place, now: Minute) -> Bool {
  @begins_shortest_route(leg, from, to, now)
    and @route_over(@believed_roads(now), from, to, now)?.legs.first() == leg
}
