// Which journeys check a driver's "closed". Unless a test says otherwise, it's about village-pub,
// which is 6 km long, and under water from 40%.
import random
import ./clock
import ./helpers { add_motorist, news_for, pass_until, play, play_at, world_at }
import ./state { State }
import ./terrain { Terrain }

fn trust(state: State, name: Str) -> Int { state.voice.record(name).trust() }

// The water rises in this minute, which has to be a multiple of 3.
fn flood_at(edit state: State, minute: Int) {
  pass_until(edit state, minute - 1)
  var rng = random.new(minute)
  state.terrain = Terrain.new(39, 45)
  clock.tick(edit state, edit rng)
  state.terrain = Terrain.new(45, 45)
}

// Has a motorist turn onto the road from the Village in this minute.
fn send_motorist_at(edit state: State, minute: Int) {
  pass_until(edit state, minute - 1)
  add_motorist(edit state, :village_island, :pub)
  pass_until(edit state, minute)
}

test "a true report of a flood gets no verdict from a van that was already on the road" {
  var state = world_at(:village, 35)
  _ = play_at(edit state, 119, "bo", "drive pub")
  flood_at(edit state, 120)
  _ = play(edit state, "ann", "report pub closed")
  pass_until(edit state, 121)
  expect state.driver("ann").cash == 80

  pass_until(edit state, 125)
  expect news_for(state, "ann") == ["COUNTY: You're paid $50 for village-pub, and have $80."]
  expect play(edit state, "ann", "why pub") == """
    VOICE: There is a road between the Village and the Pub.
      +50  bo drove it 0 min ago (trust 50: 0 borne out, 0 contradicted)
      -49  ann reported it closed 5 min ago (trust 50: 0 borne out, 0 contradicted)
      +15  my survey of 1961 shows Low Street
      +16  in all, and I believe in anything above 0
    """

  // Her hourly check is still to come.
  send_motorist_at(edit state, 130)
  pass_until(edit state, 150)
  expect trust(state, "ann") == 55 and trust(state, "bo") == 35
}
