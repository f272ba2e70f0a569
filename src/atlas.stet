// What everyone knows, the voice included: where the places are, how far apart, and what the old
// survey shows. Nothing here says where the water is.
import ./refusal { refuse }

// No two places have the same initial, so one letter is enough to name one.
pub table Place | title: Str {
  boatyard      | "the Boatyard"
  chapel        | "the Chapel"
  dam           | "the Dam"
  farm          | "the Farm"
  island        | "the Island"
  mill          | "the Mill"
  orchard       | "the Orchard"
  pub           | "the Pub"
  quarry        | "the Quarry"
  tower         | "the Tower"
  village       | "the Village"
}

// Finds a place by its name, or by the start of it.
pub fn find_place(word: Str) -> Place? {
  if word.is_empty() { return none }
  Place.all.first_where(place => place.name.starts_with(word))
}

pub type Km = Int where 1 <= it <= 9

// A stretch is the ground between two neighboring places, whether or not a road runs there. It has
// a name if the old survey shows one.
pub table Stretch  | a: Place  | b: Place  | km: Km | survey_name: Str? {
  mill_chapel      | :mill     | :chapel   | 4      | "Mill Lane"
  chapel_orchard   | :chapel   | :orchard  | 6      | "Meadow Road"
  orchard_quarry   | :orchard  | :quarry   | 6      | "Quarry Road"
  quarry_dam       | :quarry   | :dam      | 5      | "Gorge Road"
  dam_boatyard     | :dam      | :boatyard | 4      | "Weir Lane"
  boatyard_village | :boatyard | :village  | 5      | "Willow Walk"
  village_pub      | :village  | :pub      | 6      | "Low Street"
  pub_mill         | :pub      | :mill     | 4      | "Drovers' Way"
  chapel_tower     | :chapel   | :tower    | 5      | "Pilgrim Hill"
  tower_orchard    | :tower    | :orchard  | 4      | "Ridge Road"
  pub_farm         | :pub      | :farm     | 5      | "Sheep Track"
  farm_village     | :farm     | :village  | 3      | "Farm Lane"
  village_island   | :village  | :island   | 3      | "the Causeway"
  orchard_island   | :orchard  | :island   | 3      | "Valley Road"
  farm_boatyard    | :farm     | :boatyard | 8      | none
  chapel_pub       | :chapel   | :pub      | 5      | none
  quarry_boatyard  | :quarry   | :boatyard | 6      | none
  mill_island      | :mill     | :island   | 8      | none
  pub_island       | :pub      | :island   | 6      | none
  island_quarry    | :island   | :quarry   | 7      | none
  island_dam       | :island   | :dam      | 8      | none
}

pub fn Stretch.label(self) -> Text { "{@a.name}-{@b.name}" }

pub spec fn Stretch.joins(self, one: Place, other: Place) -> Bool {
  (@a == one and @b == other) or (@a == other and @b == one)
}

// A stretch, taken in one direction.
pub data Leg { stretch: Stretch, is_reversed: Bool }

pub fn Leg.from(self) -> Place {
  if @is_reversed { @stretch.b } else { @stretch.a }
}

pub fn Leg.to(self) -> Place {
  claim @stretch.joins(@from(), result)

  if @is_reversed { @stretch.a } else { @stretch.b }
}

pub fn legs_of(stretches: [Stretch]) -> List<Leg> {
  claim every leg: Leg { result.has(leg) == stretches.has(leg.stretch) }

  stretches.map(stretch => Leg { stretch, is_reversed: false })
    + stretches.map(stretch => Leg { stretch, is_reversed: true })
}

pub fn legs_from(place: Place) -> List<Leg> {
  claim every leg: Leg { result.has(leg) == (leg.from() == place) }

  legs_of(Stretch.all).filter(leg => leg.from() == place)
}

pub fn leg_between(from: Place, to: Place) -> Leg? {
  claim if result is some(leg) { leg.from() == from and leg.to() == to }
  claim (result is none) == every stretch: Stretch { not stretch.joins(from, to) }

  legs_from(from).first_where(leg => leg.to() == to)
}

// Like `leg_between`, but refuses the command if the places aren't neighbors.
pub fn way_out(from: Place, to: Place) -> Leg {
  claim if succeeds {
    leg_between(from, to) == result and result.stretch.joins(from, to)
  }

  if from == to { fail refuse("You're at {to.title} already.") }
  leg_between(from, to) else fail refuse("There's no direct way from {from.title} to {to.title}.")
}

test "a place is found by its initial, and by no other word" {
  place = each(Place.all)
  expect find_place(place.name) == place and find_place(place.name[..1]) == place
  expect find_place("{place.name}s") is none and find_place("") is none
}

test "each stretch is the only one between its two places" {
  stretch = each(Stretch.all)
  expect leg_between(stretch.a, stretch.b) == Leg { stretch, is_reversed: false }
  expect leg_between(stretch.b, stretch.a) == Leg { stretch, is_reversed: true }
}
