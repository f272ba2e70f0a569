// Setting a van off on a journey. The real terrain decides which journeys can begin, and the voice
// hears of each one only when it ends, in arrivals.stet.
import ./atlas { Leg, Place, Stretch }
import ./drivers { Driver }
import ./refusal { refuse }
import ./speech
import ./state { State }

pub const truck_hire = 15

const minutes_per_km_afloat = 2

const minutes_sunk = 12

// Whether the driver has just turned onto this leg, and is driving it if it's dry.
spec fn has_set_off(driver: Driver, leg: Leg, state: State) -> Bool {
  if not state.terrain.is_dry(leg.stretch) { return driver.activity == :at_edge(leg) }
  driver.activity is :busy(task, until)
    and task == :driving(leg)
    and until == state.now + leg.stretch.km
}

pub fn drive(edit state: State, name: Str, to: Place) -> Text {
  // A driver who isn't busy can always head for a neighboring place.
  claim if (old state).drivers.row(name) is some(was) {
    if was.activity is not :busy(_, _) and atlas.leg_between(was.place, to) is some(leg) {
      succeeds and state.drivers.row(name) is some(driver) and has_set_off(driver, leg, state)
    } else {
      fails
    }
  }

  var driver = state.free_driver(name)
  driver.destination = none
  reply = set_off(state, edit driver, atlas.way_out(driver.place, to))
  state.drivers.put(name, driver)
  reply
}

// With no place given, this resumes the last journey, or else heads for the parcel's address.
pub fn go(edit state: State, name: Str, place: Place?) -> Text {
  claim if (old state).drivers.row(name) is some(was) {
    succeeds
      == (was.activity is not :busy(_, _)
        and (place else was.destination else was.parcel?.to) is some(to)
        and to != was.place)
  }

  claim if succeeds {
    (old state).drivers.row(name) is some(was)
      and (place else was.destination else was.parcel?.to) is some(to)
      and state.drivers.row(name) is some(driver)
      and driver.place == was.place
      and is_obeying(driver, to, state)
  }

  var driver = state.free_driver(name)
  to = place else driver.destination else driver.parcel?.to else fail refuse("Go where?")
  if to == driver.place { fail refuse("You're at {to.title} already.") }
  driver.activity = :parked
  driver.destination = to
  reply = obey_voice(state, state.voice.believed_roads(state.now), edit driver, to)
  state.drivers.put(name, driver)
  reply
}

pub fn stop(edit state: State, name: Str) -> Text {
  var driver = state.driver(name)
  driver.destination = none
  state.drivers.put(name, driver)
  speech.guidance_ended
}

// Whether the driver has just turned onto a shortest believed route, and is driving it if it's dry.
// They only stay parked if they've arrived, or if the voice believes in no route.
pub spec fn is_obeying(driver: Driver, to: Place, state: State) -> Bool {
  match driver.activity {
    :busy(:driving(leg), until) => state.voice.points_along(leg, driver.place, to, state.now)
      and state.terrain.is_dry(leg.stretch)
      and until == state.now + leg.stretch.km
      and driver.destination == to
    :at_edge(leg) => state.voice.points_along(leg, driver.place, to, state.now)
      and not state.terrain.is_dry(leg.stretch)
      and driver.destination == to
    :parked => driver.place == to or state.voice.has_no_route(driver.place, to, state.now)
    :busy(_, _) => false
  }
}

// The voice plans afresh at each place, so new evidence can change a journey partway.
pub fn obey_voice(state: State, roads: [Stretch], edit driver: Driver, to: Place) -> Text {
  proved require roads == state.voice.believed_roads(state.now)
  proved require state.voice.believes_just(roads, state.now)
  proved require driver.activity is :parked and driver.destination == to
  claim is_obeying(driver, to, state)
  claim driver
    == Driver { ..old driver, activity: driver.activity, destination: driver.destination }

  route = state.voice.route_over(roads, driver.place, to, state.now) else return speech.no_route(to)
  leg = route.legs.first() else {
    driver.destination = none
    return speech.destination_reached
  }

  "{speech.instruction(leg)}\n{set_off(state, edit driver, leg)}"
}

// A van covers a kilometer a minute. If a road is dry when it sets off, it gets through.
fn set_off(state: State, edit driver: Driver, leg: Leg) -> Text {
  if not state.terrain.is_dry(leg.stretch) {
    driver.activity = :at_edge(leg)
    return "You brake at the water's edge. You could `report {leg.to().name} closed`, `ford` in the amphibious truck (${truck_hire}), or `continue` into the lake."
  }

  driver.activity = :busy(:driving(leg), state.now + leg.stretch.km)
  "You set off for {leg.to().title} ({leg.stretch.km} min)."
}

spec fn has_no_dry_way_out(state: State, place: Place) -> Bool {
  every stretch: Stretch {
    if stretch.a == place or stretch.b == place { not state.terrain.is_dry(stretch) }
  }
}

// With no place given, this crosses the water that the driver stopped at, and guidance carries on.
pub fn ford(edit state: State, name: Str, place: Place?) -> Text {
  claim if succeeds {
    (old state).drivers.row(name) is some(was)
      and state.drivers.row(name) is some(driver)
      and driver.activity is :busy(:fording(leg), until)
      and (if place is some(to) {
        leg.from() == was.place and leg.to() == to
      } else {
        was.activity == :at_edge(leg)
      })
      and until == state.now + 2 * leg.stretch.km
      and not state.terrain.is_dry(leg.stretch)
      and driver.cash == max(was.cash - 15, 0)
      and (was.cash >= 15 or has_no_dry_way_out(state, was.place))
  }

  var driver = state.free_driver(name)
  leg = match (place, driver.activity) {
    (some(to), _) => atlas.way_out(driver.place, to)
    (none, :at_edge(ahead)) => ahead
    else => fail refuse("Ford to where?")
  }

  if state.terrain.is_dry(leg.stretch) { fail refuse("That way is dry, so you can just drive it.") }

  // Nobody is left marooned for want of money.
  is_cut_off = not atlas.legs_from(driver.place).any(way => state.terrain.is_dry(way.stretch))
  price = if is_cut_off { min(truck_hire, driver.cash) } else { truck_hire }
  if driver.cash < price {
    fail refuse("The truck costs ${price}, and you have ${driver.cash}.")
  }

  minutes = leg.stretch.km * minutes_per_km_afloat
  if driver.activity != :at_edge(leg) { driver.destination = none }
  driver.cash -= price
  driver.activity = :busy(:fording(leg), state.now + minutes)
  state.drivers.put(name, driver)
  "You hire the amphibious truck for ${price}, and churn off toward {leg.to().title} ({minutes} min)."
}

// Sinking wastes time, but it's proof, and so it counts against whoever vouched for the road.
pub fn continue_ahead(edit state: State, name: Str) -> Text {
  // A van goes on along the leg that it stopped at, and sinks just if that's still under water.
  claim if (old state).drivers.row(name)?.activity is some(:at_edge(leg)) {
    succeeds
      and state.drivers.row(name) is some(driver)
      and if state.terrain.is_dry(leg.stretch) {
        has_set_off(driver, leg, state)
      } else {
        driver.activity is :busy(task, until) and task == :sinking(leg) and until == state.now + 12
      }
  } else {
    fails
  }

  var driver = state.free_driver(name)
  :at_edge(leg) = driver.activity else fail refuse("You aren't at the water's edge.")
  reply = if state.terrain.is_dry(leg.stretch) {
    "The water has gone down. {set_off(state, edit driver, leg)}"
  } else {
    driver.activity = :busy(:sinking(leg), state.now + minutes_sunk)
    "You continue into the lake. The van floats for a surprisingly long moment ({minutes_sunk} min)."
  }

  state.drivers.put(name, driver)
  reply
}
