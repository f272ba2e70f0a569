// Says, for claims, just what the voice is due to learn and when. Nothing here is given the
// terrain, and none of it runs in the game.
import ./atlas { Stretch }
import ./drivers { Driver, Task }
import ./evidence { Minute, Witness }
import ./motorists { Motorist }
import ./voice { Voice }

pub type Lesson =
  | report(name: Text, stretch: Stretch, is_open: Bool)
  | journey(traveler: Witness, stretch: Stretch, got_through: Bool)
  | fading

// This always returns a voice. To a proof, none stands for a call that runs out of memory.
fn taught(voice: Voice, lesson: Lesson, now: Minute) -> Voice? {
  var wiser = copy voice
  match lesson {
    :report(name, stretch, is_open) => wiser.hear(:driver(name), stretch, is_open, now)
    :journey(traveler, stretch, got_through) =>
      _ = wiser.observe(traveler, stretch, got_through, now)
    :fading => wiser.forget_faded(now)
  }

  wiser
}

spec fn taught_all(voice: Voice, lessons: [Lesson], now: Minute) -> Voice? {
  last = lessons.last() else return voice
  taught(try taught_all(voice, lessons[..lessons.size - 1], now), last, now)
}

// Whether `after` is what `before` becomes with just these lessons, in this order.
pub spec fn explain(lessons: [Lesson], before: Voice, after: Voice, now: Minute) -> Bool {
  expected = taught_all(before, lessons, now) else return true
  identical(after, expected)
}

pub proof fn one_after_another(
  first: [Lesson],
  second: [Lesson],
  before: Voice,
  between: Voice,
  after: Voice,
  now: Minute,
) {
  require explain(first, before, between, now), explain(second, between, after, now)
  claim explain(first + second, before, after, now)

  splits(first, second, before, now)
}

proof fn splits(first: [Lesson], second: [Lesson], voice: Voice, now: Minute) {
  claim match taught_all(voice, first, now) {
    some(between) =>
      identical(taught_all(voice, first + second, now), taught_all(between, second, now))
    none => taught_all(voice, first + second, now) is none
  }

  if not second.is_empty() {
    splits(first, second[..second.size - 1], voice, now)
    prove (first + second)[..first.size + second.size - 1] == first + second[..second.size - 1]
  }
}

// The voice can't tell a crossing from a drive.
pub spec fn of_task(name: Text, task: Task) -> [Lesson] {
  match task {
    :driving(leg) | :fording(leg) => [:journey(:driver(name), leg.stretch, true)]
    :sinking(leg) => [:journey(:driver(name), leg.stretch, false)]
    :towing => []
  }
}

// A motorist either arrives, or complains after 20 minutes in the water.
pub spec fn of_motorist(motorist: Motorist, now: Minute) -> [Lesson] {
  match motorist.progress {
    :driving(leg, until) if until <= now => [:journey(:motorists, leg.stretch, true)]
    :stranded(leg, since) if now == since + 20 => [:journey(:motorists, leg.stretch, false)]
    else => []
  }
}

pub spec fn of_drivers(drivers: [(Text, Driver)], now: Minute) -> [Lesson] {
  drivers.flat_map(((name, driver)) => {
    if driver.activity is :busy(task, until) and until <= now { of_task(name, task) } else { [] }
  })
}

pub spec fn of_tasks(tasks: [(Text, Task)]) -> [Lesson] {
  tasks.flat_map(((name, task)) => of_task(name, task))
}

pub spec fn of_motorists(motorists: [Motorist], now: Minute) -> [Lesson] {
  motorists.flat_map(motorist => of_motorist(motorist, now))
}

// All that the voice learns in the minute that ends at `now`, given who was where before it.
pub spec fn of_minute(drivers: [(Text, Driver)], motorists: [Motorist], now: Minute) -> [Lesson] {
  of_drivers(drivers, now) + of_motorists(motorists, now) + of_hour(now)
}

pub spec fn of_hour(now: Minute) -> [Lesson] {
  if now % 60 == 0 { [:fading] } else { [] }
}
