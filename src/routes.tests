import ./atlas { legs_of, Stretch }

fn stops(stretches: [Stretch], from: Place, to: Place) -> List<Place>? {
  (try shortest(legs_of(stretches), from, to)).legs.map(leg => leg.to())
}

test "the shortest route is by distance, and not by the number of turns" {
  map: List<Stretch> = [
    :mill_island,
    :island_dam,
    :dam_boatyard,
    :village_island,
    :boatyard_village,
  ]
  expect stops(map, :dam, :village) == [:boatyard, :village]
  expect stops(Stretch.all, :chapel, :farm) == [:pub, :farm]
  expect stops(
    [:pub_island, :mill_island, :island_quarry, :orchard_island, :orchard_quarry],
    :pub,
    :quarry,
  ) == [:island, :quarry]
  detour: List<Stretch> = [
    :mill_island,
    :island_quarry,
    :quarry_boatyard,
    :pub_mill,
    :pub_farm,
    :farm_village,
    :boatyard_village,
  ]
  expect stops(detour, :mill, :boatyard) == [:pub, :farm, :village, :boatyard]
}

test "an empty map leads nowhere, but you can always stay where you are" {
  expect stops([], :mill, :dam) is none
  expect stops([], :mill, :mill) == []
}

// Tries every route that visits no place twice.
fn least_km(stretches: [Stretch], from: Place, to: Place) -> Int? {
  if from == to { return 0 }
  onward = stretches.filter(stretch => stretch.a != from and stretch.b != from)
  totals = stretches.filter_map(stretch => {
    if stretch.a != from and stretch.b != from { return none }
    next = if stretch.a == from { stretch.b } else { stretch.a }
    some(stretch.km + try least_km(onward, next, to))
  })

  totals.min()
}

test "it agrees with trying every route" (missing: List<Stretch>, from: Place, to: Place) {
  stretches = Stretch.all.filter(stretch => not missing.has(stretch))
  expect shortest(legs_of(stretches), from, to)?.km == least_km(stretches, from, to)
}
