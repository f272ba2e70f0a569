// A player's van, and what it's doing.
import ./atlas { Leg, Place }
import ./evidence { Minute }
import ./parcels { Parcel }

// Something that takes time, during which the driver can't start anything else.
pub type Task = driving(Leg) | fording(Leg) | sinking(Leg) | towing

pub type Activity =
  | parked
  | at_edge(Leg)  // stopped where this leg goes into the water
  | busy(task: Task, until: Minute)

pub data Driver {
  place: Place = :village,  // where the van is, or else where it last set off from
  activity: Activity = :parked,
  destination: Place? = none,  // where the voice is guiding it
  parcel: Parcel? = none,
  cash: Size = 30,
}

// Hands over the parcel if it's for this place, and returns what that paid.
pub fn Driver.deliver(edit self, now: Minute) -> Size? {
  // A parcel is paid for at its own address, and is then gone, so it can't be paid for again.
  claim if old @parcel is some(parcel) and parcel.to == old @place {
    result is some(paid) and paid >= parcel.pay and @cash == old @cash + paid and @parcel is none
  } else {
    result is none and self == old self
  }

  parcel = try @parcel
  if parcel.to != @place { return none }
  paid = parcel.payment(now)
  @cash += paid
  @parcel = none
  paid
}

pub fn Task.description(self) -> Text {
  match self {
    :driving(leg) => "driving to {leg.to().title}"
    :fording(leg) => "afloat, bound for {leg.to().title}"
    :sinking(_) => "sitting on the roof of your van"
    :towing => "working the winch"
  }
}
