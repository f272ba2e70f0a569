// A player's van, and what it's doing.
import server/store
import ./atlas { Leg, Place }
import ./evidence { Minute }
import ./old_drivers { DriverV1 }
import ./parcels { Parcel }

// Something that takes time, during which the driver can't start anything else.
pub type Task =
  | driving(Leg)
  | fording(Leg)
  | sinking(Leg)
  | towing(edge: Leg?)  // If the van was at the water's edge, that's where it waits afterward.

pub type Activity =
  | parked
  | at_edge(Leg)  // stopped where this leg goes into the water
  | busy(task: Task, until: Minute)

pub data Driver {
  place: Place = :village,  // where the van is, or else where it last set off from
  activity: Activity = :parked,
  destination: Place? = none,  // where the voice is guiding it
  parcel: Parcel? = none,
  cash: Size = 30,
}

pub Driver is store.Row {
  version = 2

  fn upgrade(take old: DriverV1) -> Driver { old.upgraded() }
}

// Hands over the parcel if it's for this place, and returns what that paid.
pub fn Driver.deliver(edit self, now: Minute) -> Size? {
  // A parcel is paid for at its own address, and is then gone, so it can't be paid for again.
  claim if old @parcel is some(parcel) and parcel.to == old @place {
    result == parcel.payment(now)
      and @cash == old @cash + parcel.payment(now)
      and self == Driver { ..old self, cash: @cash, parcel: none }
  } else {
    result is none and self == old self
  }

  parcel = try @parcel
  if parcel.to != @place { return none }
  paid = parcel.payment(now)
  @cash += paid
  @parcel = none
  paid
}

// Whether ending this task has paid the driver just what it should: a parcel's price if it brought
// them to its address, and otherwise nothing. `rewards` is what the county has paid them besides.
pub spec fn Driver.is_paid_for(self, task: Task, was: Driver, now: Minute, rewards: Int) -> Bool {
  if task is :driving(leg) | :fording(leg)
      and was.parcel is some(parcel)
      and parcel.to == leg.to() {
    @place == parcel.to and @cash == was.cash + parcel.payment(now) + rewards and @parcel is none
  } else {
    @cash == was.cash + rewards and @parcel == was.parcel
  }
}

// Whether the driver has just this much more cash, and is otherwise as they were.
pub spec fn has_gained(before: Driver?, after: Driver?, dollars: Int) -> Bool {
  was = before else return after is none
  after is some(driver)
    and driver.cash == was.cash + dollars
    and driver == Driver { ..was, cash: driver.cash }
}

// Whether a minute has left the driver alone, or has ended their task and paid them for it, apart
// from paying them `rewards`.
pub spec fn is_settled(before: Driver?, after: Driver?, now: Minute, rewards: Int) -> Bool {
  if before is some(was) and was.activity is :busy(task, until) and until <= now {
    after is some(driver) and driver.is_paid_for(task, was, now, rewards)
  } else {
    has_gained(before, after, rewards)
  }
}

// What the driver would be doing if they had waited instead of towing.
spec fn Driver.without_tow(self) -> Activity {
  match @activity {
    :busy(:towing(none), _) => :parked
    :busy(:towing(some(leg)), _) => :at_edge(leg)
    else => @activity
  }
}

pub spec fn Driver.is_towing(self) -> Bool { @activity is :busy(:towing(_), _) }

// Whether a change that begins, carries on or ends a tow has left the van and its journey alone.
// It's true of any other change to a driver.
pub spec fn tow_leaves_van_alone(before: Driver?, after: Driver?) -> Bool {
  was = before else return true
  driver = after else return false
  if not was.is_towing() and not driver.is_towing() { return true }
  driver.place == was.place
    and driver.without_tow() == was.without_tow()
    and driver.parcel == was.parcel
    and driver.destination == was.destination
}

// Whether the guidance has ended and nothing else has changed, as after `stop`.
pub spec fn has_only_stopped(before: Driver?, after: Driver?) -> Bool {
  before is some(was) and after == Driver { ..was, destination: none }
}

pub fn Task.description(self) -> Text {
  match self {
    :driving(leg) => "driving to {leg.to().title}"
    :fording(leg) => "afloat, bound for {leg.to().title}"
    :sinking(_) => "sitting on the roof of your van"
    :towing(_) => "working the winch"
  }
}
