// Players' journeys. Each one is settled against the real terrain, and the voice is only told how
// it ended.
import ./atlas { Leg, Place, Stretch }
import ./drivers { Driver, Task }
import ./lessons
import ./refusal { refuse }
import ./speech
import ./state { State }
import ./voice { Voice }

pub const truck_hire = 15

const minutes_per_km_afloat = 2

const minutes_sunk = 12

// Whether the driver has just turned onto this leg, and is driving it if it's dry.
spec fn has_set_off(driver: Driver, leg: Leg, state: State) -> Bool {
  if not state.terrain.is_dry(leg.stretch) { return driver.activity == :at_edge(leg) }
  driver.activity is :busy(task, until)
    and task == :driving(leg)
    and until == state.now + leg.stretch.km
}

pub fn drive(edit state: State, name: Str, to: Place) -> Text {
  // A driver who isn't busy can always head for a neighboring place.
  claim if (old state).drivers.row(name) is some(was) {
    if was.activity is not :busy(_, _) and atlas.leg_between(was.place, to) is some(leg) {
      succeeds and state.drivers.row(name) is some(driver) and has_set_off(driver, leg, state)
    } else {
      fails
    }
  }

  var driver = state.free_driver(name)
  driver.destination = none
  reply = set_off(state, edit driver, atlas.way_out(driver.place, to))
  state.drivers.put(name, driver)
  reply
}

// With no place given, this resumes the last journey, or else heads for the parcel's address.
pub fn go(edit state: State, name: Str, place: Place?) -> Text {
  claim if (old state).drivers.row(name) is some(was) {
    succeeds
      == (was.activity is not :busy(_, _)
        and (place else was.destination else was.parcel?.to) is some(to)
        and to != was.place)
  }

  claim if succeeds {
    (old state).drivers.row(name) is some(was)
      and (place else was.destination else was.parcel?.to) is some(to)
      and state.drivers.row(name) is some(driver)
      and driver.place == was.place
      and is_obeying(driver, to, state)
  }

  var driver = state.free_driver(name)
  to = place else driver.destination else driver.parcel?.to else fail refuse("Go where?")
  if to == driver.place { fail refuse("You're at {to.title} already.") }
  driver.activity = :parked
  driver.destination = to
  reply = obey_voice(state, state.voice.believed_roads(state.now), edit driver, to)
  state.drivers.put(name, driver)
  reply
}

pub fn stop(edit state: State, name: Str) -> Text {
  var driver = state.driver(name)
  driver.destination = none
  state.drivers.put(name, driver)
  speech.guidance_ended
}

// Whether the driver has just turned onto a shortest believed route, and is driving it if it's dry.
// They only stay parked if they've arrived, or if the voice believes in no route.
spec fn is_obeying(driver: Driver, to: Place, state: State) -> Bool {
  match driver.activity {
    :busy(:driving(leg), until) => state.voice.points_along(leg, driver.place, to, state.now)
      and state.terrain.is_dry(leg.stretch)
      and until == state.now + leg.stretch.km
      and driver.destination == to
    :at_edge(leg) => state.voice.points_along(leg, driver.place, to, state.now)
      and not state.terrain.is_dry(leg.stretch)
      and driver.destination == to
    :parked => driver.place == to or state.voice.has_no_route(driver.place, to, state.now)
    :busy(_, _) => false
  }
}

// The voice plans afresh at each place, so new evidence can change a journey partway.
fn obey_voice(state: State, roads: [Stretch], edit driver: Driver, to: Place) -> Text {
  proved require roads == state.voice.believed_roads(state.now)
  proved require state.voice.believes_just(roads, state.now)
  proved require driver.activity is :parked and driver.destination == to
  claim is_obeying(driver, to, state)
  claim driver
    == Driver { ..old driver, activity: driver.activity, destination: driver.destination }

  route = state.voice.route_over(roads, driver.place, to, state.now) else return speech.no_route(to)
  leg = route.legs.first() else {
    driver.destination = none
    return speech.destination_reached
  }

  "{speech.instruction(leg)}\n{set_off(state, edit driver, leg)}"
}

// A van covers a kilometer a minute. If a road is dry when it sets off, it gets through.
fn set_off(state: State, edit driver: Driver, leg: Leg) -> Text {
  if not state.terrain.is_dry(leg.stretch) {
    driver.activity = :at_edge(leg)
    return "You brake at the water's edge. You could `report {leg.to().name} closed`, `ford` in the amphibious truck (${truck_hire}), or `continue` into the lake."
  }

  driver.activity = :busy(:driving(leg), state.now + leg.stretch.km)
  "You set off for {leg.to().title} ({leg.stretch.km} min)."
}

spec fn has_no_dry_way_out(state: State, place: Place) -> Bool {
  every stretch: Stretch {
    if stretch.a == place or stretch.b == place { not state.terrain.is_dry(stretch) }
  }
}

// With no place given, this crosses the water that the driver stopped at, and guidance carries on.
pub fn ford(edit state: State, name: Str, place: Place?) -> Text {
  claim if succeeds {
    (old state).drivers.row(name) is some(was)
      and state.drivers.row(name) is some(driver)
      and driver.activity is :busy(:fording(leg), until)
      and (if place is some(to) {
        leg.from() == was.place and leg.to() == to
      } else {
        was.activity == :at_edge(leg)
      })
      and until == state.now + 2 * leg.stretch.km
      and not state.terrain.is_dry(leg.stretch)
      and driver.cash == max(was.cash - 15, 0)
      and (was.cash >= 15 or has_no_dry_way_out(state, was.place))
  }

  var driver = state.free_driver(name)
  leg = match (place, driver.activity) {
    (some(to), _) => atlas.way_out(driver.place, to)
    (none, :at_edge(ahead)) => ahead
    else => fail refuse("Ford to where?")
  }

  if state.terrain.is_dry(leg.stretch) { fail refuse("That way is dry, so you can just drive it.") }

  // Nobody is left marooned for want of money.
  is_cut_off = not atlas.legs_from(driver.place).any(way => state.terrain.is_dry(way.stretch))
  price = if is_cut_off { min(truck_hire, driver.cash) } else { truck_hire }
  if driver.cash < price {
    fail refuse("The truck costs ${price}, and you have ${driver.cash}.")
  }

  minutes = leg.stretch.km * minutes_per_km_afloat
  if driver.activity != :at_edge(leg) { driver.destination = none }
  driver.cash -= price
  driver.activity = :busy(:fording(leg), state.now + minutes)
  state.drivers.put(name, driver)
  "You hire the amphibious truck for ${price}, and churn off toward {leg.to().title} ({minutes} min)."
}

// Sinking wastes time, but it's proof, and so it counts against whoever vouched for the road.
pub fn continue_ahead(edit state: State, name: Str) -> Text {
  // A van goes on along the leg that it stopped at, and sinks just if that's still under water.
  claim if (old state).drivers.row(name)?.activity is some(:at_edge(leg)) {
    succeeds
      and state.drivers.row(name) is some(driver)
      and if state.terrain.is_dry(leg.stretch) {
        has_set_off(driver, leg, state)
      } else {
        driver.activity is :busy(task, until) and task == :sinking(leg) and until == state.now + 12
      }
  } else {
    fails
  }

  var driver = state.free_driver(name)
  :at_edge(leg) = driver.activity else fail refuse("You aren't at the water's edge.")
  reply = if state.terrain.is_dry(leg.stretch) {
    "The water has gone down. {set_off(state, edit driver, leg)}"
  } else {
    driver.activity = :busy(:sinking(leg), state.now + minutes_sunk)
    "You continue into the lake. The van floats for a surprisingly long moment ({minutes_sunk} min)."
  }

  state.drivers.put(name, driver)
  reply
}

// Ends each task whose time is up, and then guides the drivers who have arrived somewhere.
pub fn advance(edit state: State) {
  // However many arrive, the evidence is weighed once, and no journey copies it.
  claim Voice.believed_roads.calls.size <= 1
  claim never uses Voice.dossier except [Voice.believed_roads]

  claim lessons.explain(
    lessons.of_drivers((old state.drivers).entries(), state.now),
    old state.voice,
    state.voice,
    state.now,
  )
  claim identical(state, State {
    ..old state,
    voice: state.voice,
    news: state.news,
    drivers: state.drivers,
  })

  claim every name: Text {
    drivers.is_settled(
      (old state.drivers).row(name),
      state.drivers.row(name),
      state.now,
      rewards: 0,
    )
  }

  // A driver who arrives under guidance takes the next leg by all that the vans have now shown.
  claim every name: Text { is_sent_on((old state.drivers).row(name), state, name) }

  // A van whose tow has ended waits where it was.
  claim every name: Text {
    drivers.tow_leaves_van_alone((old state.drivers).row(name), state.drivers.row(name))
  }

  due = due_tasks(state)
  for done, (name, task) in due {
    invariant lessons.explain(
      lessons.of_tasks(due[..done]),
      old state.voice,
      state.voice,
      state.now,
    )

    invariant every other: Text {
      if due[..done].any(one => one.0 == other) {
        drivers.is_settled(
          (old state.drivers).row(other),
          state.drivers.row(other),
          state.now,
          rewards: 0,
        )
      } else {
        state.drivers.row(other) == (old state.drivers).row(other)
      }
    }

    invariant every i in 0..done {
      has_ended(due[i].1, (old state.drivers).row(due[i].0), state.drivers.row(due[i].0))
    }

    spec between = state.voice
    finish(edit state, name, task)
    proof lessons.one_after_another(
      lessons.of_tasks(due[..done]),
      lessons.of_task(name, task),
      old state.voice,
      between,
      state.voice,
      state.now,
    )
  }

  guide_onward(edit state, due)
}

// Whether the driver is waiting where this task leaves them, and still bound for the same place.
spec fn has_ended(task: Task, before: Driver?, after: Driver?) -> Bool {
  before is some(was)
    and after is some(driver)
    and driver.activity == (if task is :towing(some(leg)) { :at_edge(leg) } else { :parked })
    and driver.destination == was.destination
    and driver.place == if task is :driving(leg) | :fording(leg) { leg.to() } else { was.place }
}

// Whether a driver whose journey has just ended is at its end, and obeying if they're being guided.
spec fn is_sent_on(before: Driver?, state: State, name: Text) -> Bool {
  was = before else return true
  :busy(:driving(leg) | :fording(leg), until) = was.activity else return true
  if until > state.now { return true }
  driver = state.drivers.row(name) else return false
  driver.place == leg.to()
    and if was.destination is some(to) {
      is_obeying(driver, to, state)
    } else {
      driver.activity is :parked
    }
}

fn guide_onward(edit state: State, ended: [(Text, Task)]) {
  proved require ended.all_distinct(one => one.0)
  proved require every (name, task) in ended {
    state.drivers.row(name) is some(driver)
      and if task is :driving(_) | :fording(_) { driver.activity is :parked }
  }

  claim identical(state, State { ..old state, news: state.news, drivers: state.drivers })
  claim every (name, task) in ended { is_guided(task, (old state.drivers).row(name), state, name) }
  claim every name: Text {
    ended.any(one => one.0 == name) or state.drivers.row(name) == (old state.drivers).row(name)
  }

  roads = state.voice.believed_roads(state.now)
  for done, (name, task) in ended {
    invariant every i in 0..done {
      is_guided(ended[i].1, (old state.drivers).row(ended[i].0), state, ended[i].0)
    }

    invariant every other: Text {
      ended[..done].any(one => one.0 == other)
        or state.drivers.row(other) == (old state.drivers).row(other)
    }

    var driver = state.driver(name)
    if task is :driving(_) | :fording(_) and driver.destination is some(to) {
      said = obey_voice(state, roads, edit driver, to)
      state.news.tell(name, said, state.now)
      state.drivers.put(name, driver)
    }
  }
}

spec fn is_guided(task: Task, before: Driver?, state: State, name: Text) -> Bool {
  was = before else return false
  driver = state.drivers.row(name) else return false
  if task is :driving(_) | :fording(_) and was.destination is some(to) {
    driver == Driver { ..was, activity: driver.activity, destination: driver.destination }
      and is_obeying(driver, to, state)
  } else {
    driver == was
  }
}

spec fn due_task(state: State, name: Text) -> Task? {
  if state.drivers.row(name)?.activity is some(:busy(task, until)) and until <= state.now {
    task
  } else {
    none
  }
}

fn due_tasks(state: State) -> List<(Text, Task)> {
  claim identical(lessons.of_tasks(result), lessons.of_drivers(state.drivers.entries(), state.now))
  claim result.all_distinct(one => one.0)
  claim every (name, task) in result { due_task(state, name) == task }
  claim every name: Text {
    due_task(state, name) is none or result.any(one => one.0 == name)
  }

  var due = List<(Text, Task)>()
  spec rows = state.drivers.entries()
  spec var seen = 0
  for row in state.drivers.all() {
    invariant 0 <= seen and seen + _rest.rows_left().size() == rows.size
    invariant every i in 0..rows.size { _rest.rows_left().has(rows[i].0) == (i >= seen) }
    invariant identical(lessons.of_tasks(due), lessons.of_drivers(rows[..seen], state.now))
    invariant every (name, task) in due {
      due_task(state, name) == task and not _rest.rows_left().has(name)
    }

    invariant every name: Text {
      due_task(state, name) is none or _rest.rows_left().has(name) or due.any(one => one.0 == name)
    }

    // The walk goes in the order of the names, so this is the next of `rows`.
    prove rows.any(other => other.0 == row.key())
    prove row.key() >= rows[seen].0
    prove row.key() == rows[seen].0
    spec seen += 1
    if row.value().activity is :busy(task, until) and until <= state.now {
      due.push((row.key(), task))
    }
  }

  due
}

fn finish(edit state: State, name: Str, task: Task) {
  claim lessons.explain(lessons.of_task(name, task), old state.voice, state.voice, state.now)
  claim identical(state, State {
    ..old state,
    voice: state.voice,
    news: state.news,
    drivers: state.drivers,
  })

  claim state.drivers.differs_only_at(old state.drivers, name)
  claim (old state).drivers.row(name) is some(was)
    and state.drivers.row(name) is some(driver)
    and driver.is_paid_for(task, was, state.now, rewards: 0)

  claim has_ended(task, (old state).drivers.row(name), state.drivers.row(name))

  var driver = state.driver(name)
  driver.activity = if task is :towing(some(leg)) { :at_edge(leg) } else { :parked }
  match task {
    // The voice can't tell a crossing from a drive.
    :driving(leg) | :fording(leg) => {
      driver.place = leg.to()
      state.news.tell(name, "You reach {driver.place.title}.", state.now)
      if driver.deliver(state.now) is some(paid) {
        state.news.tell(name, "Delivered! You're paid ${paid}, and have ${driver.cash}.", state.now)
      }

      state.record_journey(:driver(name), leg.stretch, true)
    }
    :sinking(leg) => {
      state.news.tell(
        name,
        "The county wrecker winches you back to {driver.place.title}.",
        state.now,
      )
      state.record_journey(:driver(name), leg.stretch, false)
    }
    :towing(_) => state.news.tell(name, "The winch is free again.", state.now)
  }

  state.drivers.put(name, driver)
}
