// The truth about the valley: where the roads really are, and how high the water is.
import random { Rng }
import server/store
import ./atlas { Stretch }
import ./evidence { Minute }

// How full the reservoir is, in percent.
pub type Level = Int where 0 <= it <= 100

const minutes_per_percent = 3

type Ground = high_road | floods_at(Level) | open_water

table ground(stretch: Stretch) -> Ground {
  :orchard_island                                 => :floods_at(15)
  :village_pub                                    => :floods_at(40)
  :chapel_orchard                                 => :floods_at(50)
  :boatyard_village                               => :floods_at(60)
  :village_island                                 => :floods_at(70)
  :mill_chapel                                    => :floods_at(80)
  :dam_boatyard                                   => :floods_at(90)
  :orchard_quarry or :quarry_dam or :pub_mill or :chapel_tower or :tower_orchard => :high_road
  :pub_farm or :farm_village or :farm_boatyard    => :high_road
  :chapel_pub or :quarry_boatyard or :mill_island => :open_water
  :pub_island or :island_quarry or :island_dam    => :open_water
}

pub type Surface = dry | flooded | lake

pub type Terrain { pub readonly level: Level, pub readonly heading_for: Level }

pub Terrain is store.Row

pub fn Terrain.new(level: Level, heading_for: Level) -> Terrain { Terrain { level, heading_for } }

pub fn Terrain.surface(self, stretch: Stretch) -> Surface {
  match ground(stretch) {
    :high_road => :dry
    :floods_at(level) => if @level >= level { :flooded } else { :dry }
    :open_water => :lake
  }
}

pub fn Terrain.is_dry(self, stretch: Stretch) -> Bool { @surface(stretch) is :dry }

// The water creeps toward a level, and then the weather picks another.
pub fn Terrain.advance(edit self, now: Minute, edit rng: Rng) {
  if now % minutes_per_percent != 0 { return }
  if @level == @heading_for { @heading_for = rng.below(101) }
  @level += (@heading_for - @level).sign()
}

test "every low road both floods and reopens, and the others never change" {
  var terrain = Terrain.new(35, 75), rng = random.new(1), seen = Set<(Stretch, Surface)>()
  for now in 0..10_000 {
    terrain.advance(now, edit rng)
    for stretch in Stretch.all { seen.add((stretch, terrain.surface(stretch))) }
  }

  for stretch in Stretch.all {
    expected = if ground(stretch) is :floods_at(_) { 2 } else { 1 }
    expect Surface.all.count(surface => seen.has((stretch, surface))) == expected
  }
}
