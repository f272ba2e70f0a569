// Taking on a delivery. It's paid for as the van arrives.
import random { Rng }
import ./parcels
import ./refusal { refuse }
import ./state { State }

pub fn take_job(edit state: State, name: Str, edit rng: Rng) -> Text {
  var driver = state.free_driver(name)
  if driver.parcel is some(parcel) {
    fail refuse("You already have {parcel.description(state.now)}.")
  }

  parcel = parcels.offer(driver.place, state.now, edit rng)
  driver.parcel = parcel
  driver.destination = none
  state.drivers.put(name, driver)
  "You load {parcel.description(state.now)}. Type `go` to let the voice take you."
}
