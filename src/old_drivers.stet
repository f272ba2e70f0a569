// A driver as older worlds saved one, when a tow at the water's edge was a task of its own. This is
// only used to open those worlds.
import server/store
import ./atlas { Leg, Place }
import ./drivers { Activity, Driver }
import ./evidence { Minute }
import ./parcels { Parcel }

pub type TaskV1 = driving(Leg) | fording(Leg) | sinking(Leg) | towing | towing_at_edge(Leg)

pub type ActivityV1 = parked | at_edge(Leg) | busy(task: TaskV1, until: Minute)

pub data DriverV1 {
  place: Place = :village,
  activity: ActivityV1 = :parked,
  destination: Place? = none,
  parcel: Parcel? = none,
  cash: Size = 30,
}

pub DriverV1 is store.Row

pub fn DriverV1.upgraded(self) -> Driver {
  activity: Activity = match @activity {
    :parked => :parked
    :at_edge(leg) => :at_edge(leg)
    :busy(:driving(leg), until) => :busy(:driving(leg), until)
    :busy(:fording(leg), until) => :busy(:fording(leg), until)
    :busy(:sinking(leg), until) => :busy(:sinking(leg), until)
    :busy(:towing, until) => :busy(:towing(none), until)
    :busy(:towing_at_edge(leg), until) => :busy(:towing(leg), until)
  }

  Driver { place: @place, activity, destination: @destination, parcel: @parcel, cash: @cash }
}

// test/old_tasks.py has a van that's busy with each kind of task.
test "an upgrade keeps a van's place, journey, parcel and cash" (was: DriverV1) {
  driver = was.upgraded()
  expect driver.place == was.place and driver.destination == was.destination
  expect driver.parcel == was.parcel and driver.cash == was.cash
  expect match was.activity {
    :parked => driver.activity is :parked
    :at_edge(leg) => driver.activity == :at_edge(leg)
    :busy(_, until) => driver.activity is :busy(_, kept) and kept == until
  }
}
