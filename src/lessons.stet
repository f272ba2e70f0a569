// Says, for claims, just what the voice is due to learn and when. Nothing here is given the
// terrain, and none of it runs in the game.
import ./atlas { Stretch }
import ./drivers { Driver, Task }
import ./evidence { Entry, Finding, Minute, Outcome, Witness }
import ./motorists { Motorist }
import ./splashes { Splashes }
import ./voice { Voice }

pub type Lesson =
  | report(name: Text, stretch: Stretch, is_open: Bool)
  | retraction(name: Text, stretch: Stretch)
  | journey(traveler: Witness, stretch: Stretch, got_through: Bool)
  | complaint(stretch: Stretch, splash: Minute, vouchers: Set<Text>)
  | fading

// ## What a lesson does

spec fn checked(held: Entry?, witness: Witness, outcome: Outcome, now: Minute) -> Entry? {
  entry = try held
  if entry.verdict(witness, outcome, now) is none {
    entry
  } else {
    Entry { ..entry, checked_at: now }
  }
}

// What one lesson makes of this witness's entry on this stretch.
spec fn revised(
  held: Entry?,
  witness: Witness,
  stretch: Stretch,
  lesson: Lesson,
  now: Minute,
) -> Entry? {
  (checked_at, warned_at) = (held?.checked_at, held?.warned_at)
  match lesson {
    :report(name, there, is_open) if there == stretch and witness == :driver(name) => {
      if is_open {
        return Entry { finding: :said_open, at: now, checked_at, warned_at }
      }

      warning = evidence.latest_warning(warned_at, now)
      Entry { finding: :said_closed, at: now, checked_at, warned_at: warning }
    }
    :retraction(name, there) if there == stretch and witness == :driver(name) => {
      Entry { ..try held, finding: :retracted }
    }
    :journey(traveler, there, got_through) if there == stretch and witness == traveler => {
      finding: Finding = if got_through { :got_through } else { :sank }
      Entry { finding, at: now, checked_at, warned_at }
    }
    :journey(traveler, there, got_through) if there == stretch => {
      checked(held, witness, :journey(traveler, got_through, stretch.km), now)
    }
    :complaint(there, splash, _) if there == stretch and witness is :motorists => {
      if held is some(entry) and entry.began_after(splash, stretch.km) { return entry }
      Entry { finding: :sank, at: splash, checked_at, warned_at }
    }
    :complaint(there, _, vouchers) if there == stretch => {
      checked(held, witness, :complaint(vouchers), now)
    }
    :fading if held is some(entry) and now >= entry.at + 360 => none
    else => held
  }
}

// Whatever I repeat, reverse or retract, my last warning is remembered for an hour, so I can't have
// another in that time. A warning is never newer than the entry that holds it.
pub proof fn one_warning_an_hour(
  held: Entry,
  name: Text,
  stretch: Stretch,
  lesson: Lesson,
  now: Minute,
) {
  require held.warned_at is some(at) and at <= held.at <= now < at + 60
  claim revised(held, :driver(name), stretch, lesson, now) is some(entry)
    and entry.warned_at == held.warned_at
    and held.at <= entry.at <= now
}

spec fn entry_after(
  lessons: [Lesson],
  voice: Voice,
  witness: Witness,
  stretch: Stretch,
  now: Minute,
) -> Entry? {
  last = lessons.last() else return voice.dossier(stretch).entries.get(witness)
  revised(
    entry_after(lessons[..lessons.size - 1], voice, witness, stretch, now),
    witness,
    stretch,
    last,
    now,
  )
}

spec fn record_after(lessons: [Lesson], voice: Voice, name: Text, now: Minute) -> [Bool] {
  last = lessons.last() else return voice.record(name).history()
  earlier = lessons[..lessons.size - 1]
  checks = record_after(earlier, voice, name, now)
  (stretch, outcome) = match last {
    :journey(traveler, there, got_through) =>
      (there, Outcome.journey(traveler, got_through, there.km))
    :complaint(there, _, vouchers) => (there, Outcome.complaint(vouchers))
    else => return checks
  }

  entry = entry_after(earlier, voice, :driver(name), stretch, now) else return checks
  was_right = entry.verdict(:driver(name), outcome, now) else return checks
  evidence.with_latest(checks, was_right)
}

// Whether every entry and record in `after` is what these lessons, in this order, make of
// `before`.
pub spec fn explain(lessons: [Lesson], before: Voice, after: Voice, now: Minute) -> Bool {
  (every witness: Witness, stretch: Stretch {
    after.dossier(stretch).entries.get(witness)
      == entry_after(lessons, before, witness, stretch, now)
  })
    and every name: Text {
      after.record(name).history() == record_after(lessons, before, name, now)
    }
}

pub proof fn one_after_another(
  first: [Lesson],
  second: [Lesson],
  before: Voice,
  between: Voice,
  after: Voice,
  now: Minute,
) {
  require explain(first, before, between, now), explain(second, between, after, now)
  claim explain(first + second, before, after, now)

  carries_on(first, second, before, between, now)
}

proof fn carries_on(first: [Lesson], second: [Lesson], before: Voice, between: Voice, now: Minute) {
  require explain(first, before, between, now)
  claim every witness: Witness, stretch: Stretch {
    entry_after(first + second, before, witness, stretch, now)
      == entry_after(second, between, witness, stretch, now)
  }

  claim every name: Text {
    record_after(first + second, before, name, now) == record_after(second, between, name, now)
  }

  if not second.is_empty() {
    carries_on(first, second[..second.size - 1], before, between, now)
  }
}

// ## When lessons come

// The voice can't tell a crossing from a drive.
pub spec fn of_task(name: Text, task: Task) -> [Lesson] {
  match task {
    :driving(leg) | :fording(leg) => [:journey(:driver(name), leg.stretch, true)]
    :sinking(leg) => [:journey(:driver(name), leg.stretch, false)]
    :towing(_) => []
  }
}

pub spec fn of_complaint(stretch: Stretch, splash: Minute, splashes: Splashes) -> [Lesson] {
  vouchers = splashes.vouchers(stretch, splash) else return []
  [:complaint(stretch, splash, vouchers)]
}

// A motorist either arrives, or complains after 20 minutes in the water.
pub spec fn of_motorist(motorist: Motorist, splashes: Splashes, now: Minute) -> [Lesson] {
  match motorist.progress {
    :driving(leg, until) if until <= now => [:journey(:motorists, leg.stretch, true)]
    :stranded(leg, since) if now == since + 20 => of_complaint(leg.stretch, since, splashes)
    else => []
  }
}

pub spec fn of_drivers(drivers: [(Text, Driver)], now: Minute) -> [Lesson] {
  drivers.flat_map(((name, driver)) => {
    if driver.activity is :busy(task, until) and until <= now { of_task(name, task) } else { [] }
  })
}

pub spec fn of_tasks(tasks: [(Text, Task)]) -> [Lesson] {
  tasks.flat_map(((name, task)) => of_task(name, task))
}

pub spec fn of_motorists(motorists: [Motorist], splashes: Splashes, now: Minute) -> [Lesson] {
  motorists.flat_map(motorist => of_motorist(motorist, splashes, now))
}

// All that the voice learns in the minute that ends at `now`, given who was where before it.
pub spec fn of_minute(
  drivers: [(Text, Driver)],
  motorists: [Motorist],
  splashes: Splashes,
  now: Minute,
) -> [Lesson] {
  of_drivers(drivers, now) + of_motorists(motorists, splashes, now) + of_hour(now)
}

pub spec fn of_hour(now: Minute) -> [Lesson] {
  if now % 60 == 0 { [:fading] } else { [] }
}

// A motorist who is towed before they've complained does so at once.
pub spec fn of_rescue(motorist: Motorist, splashes: Splashes, now: Minute) -> [Lesson] {
  if motorist.progress is :stranded(leg, since) and now < since + 20 {
    of_complaint(leg.stretch, since, splashes)
  } else {
    []
  }
}
