// A player's van, and what it's doing.
import ./atlas { Leg, Place }
import ./evidence { Minute }

// Something that takes time, during which the driver can't start anything else.
pub type Task = driving(Leg) | fording(Leg) | sinking(Leg) | towing

pub type Activity =
  | parked
  | at_edge(Leg)  // stopped where this leg goes into the water
  | busy(task: Task, until: Minute)

pub data Driver {
  place: Place = :village,  // where the van is, or else where it last set off from
  activity: Activity = :parked,
  destination: Place? = none,  // where the voice is guiding it
  cash: Size = 30,
}

pub fn Task.description(self) -> Text {
  match self {
    :driving(leg) => "driving to {leg.to().title}"
    :fording(leg) => "afloat, bound for {leg.to().title}"
    :sinking(_) => "sitting on the roof of your van"
    :towing => "working the winch"
  }
}
