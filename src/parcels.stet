// Delivery jobs, and what they pay.
import random { Rng }
import ./atlas { Place, Stretch }
import ./evidence { Minute }
import ./routes

pub const tip = 20

// Nobody pays to have a parcel taken next door.
const least_km = 7

pub data Parcel { contents: Text, to: Place, pay: Size, tip_until: Minute }

const goods: List<Text> = [
  "a wedding cake",
  "forty lifejackets",
  "a crate of road atlases",
  "a grandfather clock",
  "six live hens",
  "a ROAD CLOSED sign",
  "a box of dry socks",
  "the vicar's trombone",
]

// The dispatcher measures straight across the water, so the tip often takes a shortcut.
fn direct_km(from: Place, to: Place) -> Size {
  route =
    routes.shortest(atlas.legs_of(Stretch.all), from, to) else panic("the valley is connected")
  route.km
}

pub fn offer(from: Place, now: Minute, edit rng: Rng) -> Parcel {
  to = rng.choice(Place.all.filter(place => direct_km(from, place) >= least_km))
    else panic("every place is far from some other")
  km = direct_km(from, to)
  Parcel {
    contents: goods[rng.below(goods.size)],
    to,
    pay: 10 + 3 * km,
    tip_until: now + 8 + km * 3 / 2,
  }
}

pub fn Parcel.payment(self, now: Minute) -> Size {
  claim result == if now > @tip_until { @pay } else { @pay + 20 }

  @pay + if now <= @tip_until { tip } else { 0 }
}

pub fn Parcel.description(self, now: Minute) -> Text {
  bonus = if now <= @tip_until { ", plus ${tip} within {@tip_until - now} min" } else { "" }
  "{@contents} for {@to.title} (${@pay}{bonus})"
}

test "there's work at every place" (from: Place, seed: Int) {
  var rng = random.new(seed)
  parcel = offer(from, 100, edit rng)
  expect parcel.to != from and parcel.pay >= 31
  expect parcel.payment(parcel.tip_until) == parcel.pay + 20
  expect parcel.payment(parcel.tip_until + 1) == parcel.pay
}

test "pay and the tip's deadline go by the distance straight across the water" {
  var rng = random.new(1), offers = Set<(Place, Int, Int)>()
  for _ in 0..100 {
    parcel = offer(:village, 100, edit rng)
    offers.add((parcel.to, parcel.pay, parcel.tip_until))
  }

  expected: List<(Place, Int, Int)> = [
    (:dam, 37, 121),
    (:mill, 40, 123),
    (:quarry, 40, 123),
    (:tower, 40, 123),
    (:chapel, 43, 124),
  ]
  expect offers == Set.of(expected)
}
