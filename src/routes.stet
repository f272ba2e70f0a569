// Finds a shortest route on a map, which is a list of the legs that may be driven.
import ./atlas { Leg, Place }

// Whether these legs lead from one place to the other without a gap.
pub spec fn connects(legs: [Leg], from: Place, to: Place) -> Bool {
  first = legs.first() else return from == to
  first.from() == from and connects(legs[1..], first.to(), to)
}

pub spec fn is_route(map: [Leg], legs: [Leg], from: Place, to: Place) -> Bool {
  connects(legs, from, to) and every leg in legs { map.has(leg) }
}

pub spec fn length(legs: [Leg]) -> Int { legs.sum(leg => leg.stretch.km) }

pub data Route { legs: List<Leg>, km: Size }

pub fn shortest(map: [Leg], from: Place, to: Place) -> Route? {
  claim if result is some(route) {
    is_route(map, route.legs, from, to) and route.km == length(route.legs)
  }

  claim every other: List<Leg> {
    if is_route(map, other, from, to) { result is some(route) and route.km <= length(other) }
  }

  claim terminates

  // This is the best route found so far from each place. It's improved until no leg can help.
  var best = Map<Place, Route>()
  best[to] = Route { legs: [], km: 0 }
  while map.first_where(leg => is_shortcut(best, leg)) is some(leg) {
    invariant best.get(to) is some(stay) and stay.km == 0
    invariant every place, route in best {
      is_route(map, route.legs, place, to) and route.km == length(route.legs)
    }

    decreases (Place.all.size - best.size, best.values().sum(route => route.km))

    onward = best[leg.to()]
    best[leg.from()] = Route { legs: [leg] + onward.legs, km: leg.stretch.km + onward.km }
    proof pigeonhole(best.keys(), place => place, Place.all)
  }

  prove every other: List<Leg> {
    if is_route(map, other, from, to) {
      best.get(from) is some(route) and route.km <= length(other)
    }
  } by {
    none_is_shorter(map, best, other, from, to)
  }

  best.get(from)
}

// Whether starting with this leg beats the best route that's known from its start.
fn is_shortcut(best: Map<Place, Route>, leg: Leg) -> Bool {
  onward = best.get(leg.to()) else return false
  known = best.get(leg.from()) else return true
  onward.km + leg.stretch.km < known.km
}

// Once no single leg is a shortcut, no whole route is one either.
proof fn none_is_shorter(
  map: [Leg],
  best: Map<Place, Route>,
  other: [Leg],
  from: Place,
  to: Place,
) {
  require best.get(to) is some(stay) and stay.km == 0
  require every leg in map {
    if best.get(leg.to()) is some(onward) {
      best.get(leg.from()) is some(known) and known.km <= onward.km + leg.stretch.km
    }
  }

  claim if is_route(map, other, from, to) {
    best.get(from) is some(route) and route.km <= length(other)
  }

  if other.first() is some(first) { none_is_shorter(map, best, other[1..], first.to(), to) }
}
