// The vans' part of each minute: the tasks that are due come to an end, and then the voice guides
// onward those who have arrived somewhere.
import ./drivers { Driver, Task }
import ./driving { is_obeying, obey_voice }
import ./lessons
import ./state { State }
import ./voice { Voice }

pub fn advance(edit state: State) {
  // However many arrive, the evidence is weighed once, and no journey copies it.
  claim Voice.believed_roads.calls.size <= 1
  claim never uses Voice.dossier except [Voice.believed_roads]

  claim lessons.explain(
    lessons.of_drivers((old state.drivers).entries(), state.now),
    old state.voice,
    state.voice,
    state.now,
  )
  claim identical(state, State {
    ..old state,
    voice: state.voice,
    news: state.news,
    drivers: state.drivers,
  })

  claim every name: Text {
    drivers.is_settled(
      (old state.drivers).row(name),
      state.drivers.row(name),
      state.now,
      rewards: 0,
    )
  }

  // A van whose drive or crossing is over is at the far end. If it's under guidance, it takes the
  // next leg by all that the vans have now shown.
  claim every name: Text {
    if (old state.drivers).row(name) is some(was)
        and was.activity is :busy(:driving(leg) | :fording(leg), until)
        and until <= state.now {
      state.drivers.row(name) is some(driver)
        and driver.place == leg.to()
        and if was.destination is some(to) {
          is_obeying(driver, to, state)
        } else {
          driver.activity is :parked
        }
    }
  }

  // A van whose tow has ended waits where it was.
  claim every name: Text {
    drivers.tow_leaves_van_alone((old state.drivers).row(name), state.drivers.row(name))
  }

  due = due_tasks(state)
  for done, (name, task) in due {
    invariant lessons.explain(
      lessons.of_tasks(due[..done]),
      old state.voice,
      state.voice,
      state.now,
    )

    invariant every other: Text {
      if due[..done].any(one => one.0 == other) {
        drivers.is_settled(
          (old state.drivers).row(other),
          state.drivers.row(other),
          state.now,
          rewards: 0,
        )
      } else {
        state.drivers.row(other) == (old state.drivers).row(other)
      }
    }

    invariant every i in 0..done {
      has_ended(due[i].1, (old state.drivers).row(due[i].0), state.drivers.row(due[i].0))
    }

    spec between = state.voice
    finish(edit state, name, task)
    proof lessons.one_after_another(
      lessons.of_tasks(due[..done]),
      lessons.of_task(name, task),
      old state.voice,
      between,
      state.voice,
      state.now,
    )
  }

  guide_onward(edit state, due)
}

// ## Ending the tasks that are due

spec fn due_task(state: State, name: Text) -> Task? {
  if state.drivers.row(name)?.activity is some(:busy(task, until)) and until <= state.now {
    task
  } else {
    none
  }
}

fn due_tasks(state: State) -> List<(Text, Task)> {
  claim identical(lessons.of_tasks(result), lessons.of_drivers(state.drivers.entries(), state.now))
  claim result.all_distinct(one => one.0)
  claim every (name, task) in result { due_task(state, name) == task }
  claim every name: Text {
    due_task(state, name) is none or result.any(one => one.0 == name)
  }

  var due = List<(Text, Task)>()
  spec rows = state.drivers.entries()
  spec var seen = 0
  for row in state.drivers.all() {
    invariant 0 <= seen and seen + _rest.rows_left().size() == rows.size
    invariant every i in 0..rows.size { _rest.rows_left().has(rows[i].0) == (i >= seen) }
    invariant identical(lessons.of_tasks(due), lessons.of_drivers(rows[..seen], state.now))
    invariant every (name, task) in due {
      due_task(state, name) == task and not _rest.rows_left().has(name)
    }

    invariant every name: Text {
      due_task(state, name) is none or _rest.rows_left().has(name) or due.any(one => one.0 == name)
    }

    // The walk goes in the order of the names, so this is the next of `rows`.
    prove rows.any(other => other.0 == row.key())
    prove row.key() >= rows[seen].0
    prove row.key() == rows[seen].0
    spec seen += 1
    if row.value().activity is :busy(task, until) and until <= state.now {
      due.push((row.key(), task))
    }
  }

  due
}

// Whether the driver is waiting where this task leaves them, and still bound for the same place.
spec fn has_ended(task: Task, before: Driver?, after: Driver?) -> Bool {
  before is some(was)
    and after is some(driver)
    and driver.activity == (if task is :towing(some(leg)) { :at_edge(leg) } else { :parked })
    and driver.destination == was.destination
    and driver.place == if task is :driving(leg) | :fording(leg) { leg.to() } else { was.place }
}

fn finish(edit state: State, name: Str, task: Task) {
  claim lessons.explain(lessons.of_task(name, task), old state.voice, state.voice, state.now)
  claim identical(state, State {
    ..old state,
    voice: state.voice,
    news: state.news,
    drivers: state.drivers,
  })

  claim state.drivers.differs_only_at(old state.drivers, name)
  claim (old state).drivers.row(name) is some(was)
    and state.drivers.row(name) is some(driver)
    and driver.is_paid_for(task, was, state.now, rewards: 0)

  claim has_ended(task, (old state).drivers.row(name), state.drivers.row(name))

  var driver = state.driver(name)
  driver.activity = if task is :towing(some(leg)) { :at_edge(leg) } else { :parked }
  match task {
    // The voice can't tell a crossing from a drive.
    :driving(leg) | :fording(leg) => {
      driver.place = leg.to()
      state.news.tell(name, "You reach {driver.place.title}.", state.now)
      if driver.deliver(state.now) is some(paid) {
        state.news.tell(name, "Delivered! You're paid ${paid}, and have ${driver.cash}.", state.now)
      }

      state.record_journey(:driver(name), leg.stretch, true)
    }
    :sinking(leg) => {
      state.news.tell(
        name,
        "The county wrecker winches you back to {driver.place.title}.",
        state.now,
      )
      state.record_journey(:driver(name), leg.stretch, false)
    }
    :towing(_) => state.news.tell(name, "The winch is free again.", state.now)
  }

  state.drivers.put(name, driver)
}

// ## Guiding the vans onward

// Whether the driver has obeyed the voice if this task brought them somewhere under guidance, and
// is otherwise unchanged. `before` is the driver as `finish` left them.
spec fn is_guided_onward(task: Task, before: Driver?, state: State, name: Text) -> Bool {
  was = before else return false
  driver = state.drivers.row(name) else return false
  if task is :driving(_) | :fording(_) and was.destination is some(to) {
    driver == Driver { ..was, activity: driver.activity, destination: driver.destination }
      and is_obeying(driver, to, state)
  } else {
    driver == was
  }
}

fn guide_onward(edit state: State, ended: [(Text, Task)]) {
  proved require ended.all_distinct(one => one.0)
  proved require every (name, task) in ended {
    state.drivers.row(name) is some(driver)
      and if task is :driving(_) | :fording(_) { driver.activity is :parked }
  }

  claim identical(state, State { ..old state, news: state.news, drivers: state.drivers })
  claim every (name, task) in ended {
    is_guided_onward(task, (old state.drivers).row(name), state, name)
  }

  claim every name: Text {
    ended.any(one => one.0 == name) or state.drivers.row(name) == (old state.drivers).row(name)
  }

  roads = state.voice.believed_roads(state.now)
  for done, (name, task) in ended {
    invariant every i in 0..done {
      is_guided_onward(ended[i].1, (old state.drivers).row(ended[i].0), state, ended[i].0)
    }

    invariant every other: Text {
      ended[..done].any(one => one.0 == other)
        or state.drivers.row(other) == (old state.drivers).row(other)
    }

    var driver = state.driver(name)
    if task is :driving(_) | :fording(_) and driver.destination is some(to) {
      said = obey_voice(state, roads, edit driver, to)
      state.news.tell(name, said, state.now)
      state.drivers.put(name, driver)
    }
  }
}
