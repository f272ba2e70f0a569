// Pulling motorists out of the lake, for a fee.
import ./atlas { Place }
import ./lessons
import ./motorists { Motorist }
import ./refusal { refuse }
import ./state { State }
import ./traffic

pub const fee = 25

const minutes_towing = 8

// A winch reaches from either end of the stretch.
pub fn is_within_reach(motorist: Motorist, place: Place) -> Bool {
  motorist.progress is :stranded(leg, _) and (leg.from() == place or leg.to() == place)
}

// The motorist whom a tow from this place would pull out.
pub spec fn next_in_line(motorists: [Motorist], place: Place) -> Motorist? {
  motorists.first_where(motorist => {
    motorist.progress is :stranded(leg, _) and (leg.stretch.a == place or leg.stretch.b == place)
  })
}

spec fn cash_of(state: State, name: Str) -> Int { state.drivers.row(name)?.cash else 0 }

// The motorist is out and the fee is paid as soon as the tow begins, so no rival can take the job.
pub fn tow(edit state: State, name: Str) -> Text {
  // One fee is paid, to this driver alone, and there's one motorist fewer to be paid for.
  claim if succeeds {
    cash_of(state, name) == cash_of(old state, name) + 25
      and state.drivers.differs_only_at(old state.drivers, name)
      and state.stranded_count() == (old state).stranded_count() - 1
  }

  // It's only refused if the driver is busy, or has nobody within reach.
  claim if (old state).drivers.row(name) is some(driver) {
    succeeds
      == (driver.activity is not :busy(_, _)
        and next_in_line(old state.motorists, driver.place) is not none)
  }

  claim if succeeds { state.has_one_complaint_since(old state) }

  var driver = state.free_driver(name)
  at = state.motorists.find_where(motorist => is_within_reach(motorist, driver.place))
    else fail refuse("Nobody needs a tow near {driver.place.title}. `stranded` lists who does.")
  rescued = copy state.motorists[at].name
  traffic.rescue(edit state, at, driver.place)

  driver.cash += fee
  edge = if driver.activity is :at_edge(leg) { some(leg) } else { none }
  driver.activity = :busy(:towing(edge), state.now + minutes_towing)
  state.drivers.put(name, driver)
  state.news.broadcast(
    "{name} is towing {rescued} out of the lake at {driver.place.title}.",
    state.now,
  )
  "You hook up {rescued}, who hands you a damp ${fee} ({minutes_towing} min)."
}

pub fn list_stranded(state: State) -> Text {
  lines = state.motorists.filter_map(motorist => {
    :stranded(leg, since) = motorist.progress else return none
    some("  {leg.stretch.label().pad_end(17)} {motorist.name}, for {state.now - since} min")
  })

  if lines.is_empty() { return "Nobody is in the lake. You could change that." }
  "In the lake (`tow` from either end, for ${fee} each):\n{lines.sorted().join("\n")}"
}
