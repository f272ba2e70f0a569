// The whole world, as it's saved, and the rules that every change to it keeps.
import sha256
import server/saved_state
import server/store
import ./accounts { Accounts, Name }
import ./atlas { Stretch }
import ./drivers { Driver }
import ./evidence { Minute, Witness }
import ./inspection { Inspection }
import ./lessons
import ./motorists { Motorist }
import ./news { News }
import ./refusal { refuse }
import ./speech
import ./splashes { Splashes }
import ./terrain { Terrain }
import ./voice { Voice }

pub data State {
  now: Minute = 0,
  terrain: Terrain = Terrain.new(35, 75),
  voice: Voice = Voice.new(),
  accounts: Accounts = Accounts.new(),
  drivers: store.Table<Text, Driver> = store.Table(),
  motorists: List<Motorist> = motorists.crowd(),
  splashes: Splashes = Splashes.new(),
  news: News = News.new(),

  // The roads that the county has a reward on, and when each was posted.
  rewards: Map<Stretch, Minute> = Map(),

  // The roads that the radio last said the voice believes in.
  announced_roads: List<Stretch> = Stretch.all.filter(stretch => stretch.survey_name is not none),
}

pub State is store.Tables

pub const database = saved_state.Database<State>.new()

// ## The rules of every change

pub State is saved_state.Stored {
  fn rules(before: State, after: State, edit tx: saved_state.Tx) {
    tx.guard_rule("time never goes back", after.now >= before.now)

    // These are proved of every change, including any that's added later, and cost nothing to run.
    if not tx.skips_proof {
      // The voice learns only from a report, a retraction, a finished journey, a complaint or
      // fading.
      proved require after.now == before.now or after.is_a_minute_after(before)
      proved require after.now != before.now
        or identical(after.voice, before.voice)
        or after.has_one_report_since(before)
        or after.has_one_retraction_since(before)
        or after.has_one_complaint_since(before)

      // A splash is noted in its own minute, and nothing that's shown later alters whom it blames.
      proved require after.now == before.now or after.splashes.cover(after.motorists, after.now)
      proved require identical(after.splashes, before.splashes)
        or after.splashes.follow_from(before.splashes, after.voice, after.now)

      // No road changes without the county seeing it, and nothing else posts or ends a reward.
      proved require if after.now == before.now {
        identical(after.terrain, before.terrain) and identical(after.rewards, before.rewards)
      } else {
        every stretch: Stretch {
          after.rewards.get(stretch)
            == after.inspection(before.rewards, before.terrain).reward_left(stretch)
        }
      }

      // Money only moves for a parcel, a tow, the truck or a reward, and by just the right amount.
      proved require every name: Text { after.is_fair_to(name, before) }

      // A tow leaves the van's place and its journey as they were, though its driver may type
      // `stop` between two minutes.
      proved require every name: Text {
        (was, driver) = (before.drivers.row(name), after.drivers.row(name))
        drivers.tow_leaves_van_alone(was, driver)
          or (after.now == before.now and drivers.has_only_stopped(was, driver))
      }

      // A name's key is never replaced or dropped, so nobody else can take the name over.
      proved require every name: Text {
        before.accounts.key_hash_of(name) is none
          or after.accounts.key_hash_of(name) == before.accounts.key_hash_of(name)
      }
    }
  }
}

// ## The terms that those rules use

// Whether a minute has passed, in which the voice has learned just of the journeys that ended.
pub spec fn State.is_a_minute_after(self, before: State) -> Bool {
  @now == before.now + 1
    and lessons.explain(
      lessons.of_minute(before.drivers.entries(), before.motorists, before.splashes, @now),
      before.voice,
      @voice,
      @now,
    )
}

// Whether this driver isn't busy, and is at one end of the stretch.
pub spec fn State.is_free_beside(self, name: Text, stretch: Stretch) -> Bool {
  @drivers.row(name) is some(driver)
    and driver.activity is not :busy(_, _)
    and (stretch.a == driver.place or stretch.b == driver.place)
}

// Whether the voice has heard one report, from a driver who stood at one end of the stretch.
pub spec fn State.has_one_report_since(self, before: State) -> Bool {
  any name: Text, stretch: Stretch, is_open: Bool {
    before.is_free_beside(name, stretch)
      and lessons.explain([:report(name, stretch, is_open)], before.voice, @voice, @now)
  }
}

// Whether a driver who stood at one end of a stretch has retracted their report on it.
pub spec fn State.has_one_retraction_since(self, before: State) -> Bool {
  any name: Text, stretch: Stretch {
    before.is_free_beside(name, stretch)
      and before.voice.dossier(stretch).can_retract(name, @now)
      and lessons.explain([:retraction(name, stretch)], before.voice, @voice, @now)
  }
}

// Whether the voice has learned just what the tow of one motorist would bring it.
pub spec fn State.has_one_complaint_since(self, before: State) -> Bool {
  any motorist in before.motorists {
    lessons.explain(lessons.of_rescue(motorist, before.splashes, @now), before.voice, @voice, @now)
  }
}

pub spec fn State.stranded_count(self) -> Int {
  @motorists.count(motorist => motorist.progress is :stranded(_, _))
}

// What the county goes by in this minute, given the rewards and the terrain of the minute before.
pub spec fn State.inspection(self, rewards: Map<Stretch, Minute>, earlier: Terrain) -> Inspection {
  Inspection { rewards, earlier, terrain: @terrain, voice: @voice, now: @now }
}

// Whether what has become of this driver's cash and parcel is accounted for.
spec fn State.is_fair_to(self, name: Text, before: State) -> Bool {
  driver = @drivers.row(name) else return before.drivers.row(name) is none
  was = before.drivers.row(name) else return driver.cash == 30 and driver.parcel is none
  rewards = if @now == before.now {
    0
  } else {
    @inspection(before.rewards, before.terrain).earnings(name, Stretch.all)
  }

  if was.parcel is some(parcel) and driver.parcel != parcel {
    return driver.parcel is none
      and driver.place == parcel.to
      and driver.cash == was.cash + parcel.payment(@now) + rewards
  }

  has_towed = driver.cash == was.cash + 25
    and @stranded_count() == before.stranded_count() - 1
    and @drivers.differs_only_at(before.drivers, name)
  has_hired_truck = driver.cash == max(was.cash - 15, 0)
    and was.activity is not :busy(_, _)
    and driver.activity is :busy(:fording(_), _)
  driver.cash == was.cash + rewards or (@now == before.now and (has_towed or has_hired_truck))
}

// ## Reading and changing the world

pub fn State.sign_up(edit self, name: Name, key: Str) {
  claim if succeeds {
    (old @accounts).key_hash_of(name) is none and @accounts.key_hash_of(name) == sha256.sha256(key)
  }

  @accounts.open(name, key)
  @drivers.insert(name, Driver {})
}

pub fn State.driver(self, name: Str) -> Driver {
  @drivers.get(name) else panic("a driver is added at sign-up, and never removed")
}

// Returns a driver who is free to start something.
pub fn State.free_driver(self, name: Str) -> Driver {
  driver = @driver(name)
  if driver.activity is :busy(task, until) {
    fail refuse("You're {task.description()}, with {until - @now} min to go.")
  }

  driver
}

// Shows the voice a journey, and tells each driver whose evidence it bears out or contradicts.
pub fn State.record_journey(edit self, traveler: Witness, stretch: Stretch, got_through: Bool) {
  claim lessons.explain([:journey(traveler, stretch, got_through)], old @voice, @voice, @now)
  claim identical(self, State { ..old self, voice: @voice, news: @news })

  verdicts = @voice.observe(traveler, stretch, got_through, @now)
  @tell_verdicts(stretch, verdicts)
}

pub fn State.note_splashes(edit self) { @splashes.catch_up(@motorists, @voice, @now) }

// Gives the voice the complaint of a motorist who went in at `splash`, and tells each driver whom
// it checks.
pub fn State.record_complaint(edit self, stretch: Stretch, splash: Minute) {
  claim lessons.explain(lessons.of_complaint(stretch, splash, @splashes), old @voice, @voice, @now)
  claim identical(self, State { ..old self, voice: @voice, news: @news })

  // Whoever sent the motorist in is contradicted, whatever they say now, unless they've been
  // checked here within the hour. They never gain by it, and nobody else loses.
  claim @splashes.vouchers(stretch, splash) is some(names) and every name: Text {
    (was, record) = ((old @voice).record(name), @voice.record(name))
    if not names.has(name) {
      record.trust() >= was.trust()
    } else if (old @voice).dossier(stretch).entries.get(:driver(name)) is some(entry)
        and (entry.checked_at is not some(at) or @now >= at + 60) {
      record.history() == evidence.with_latest(was.history(), false)
    } else {
      record == was
    }
  }

  vouchers = @splashes.vouchers(stretch, splash)
    else panic("a splash is noted in its own minute, or else as the server starts")
  verdicts = @voice.hear_complaint(stretch, splash, vouchers, @now)
  @tell_verdicts(stretch, verdicts)
}

fn State.tell_verdicts(edit self, stretch: Stretch, verdicts: [(Text, Bool)]) {
  for (name, was_right) in verdicts {
    @news.tell(name, speech.verdict(@voice, name, stretch, was_right), @now)
  }
}
