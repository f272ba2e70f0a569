// Retracting a report. Unless a test says otherwise, it's about village-pub, which is dry.
import random
import ./atlas { Place, Stretch }
import ./clock
import ./helpers {
  crowded_world, news_for, pass, pass_until, play, play_at, players, take_turns, trust, world_at,
}
import ./state { State }
import ./terrain { Level, Terrain }
import ./voice { Testimony }

const now_open = "VOICE: Withdrawn. I have village-pub as open."

const now_closed = "VOICE: Withdrawn. I have village-pub as closed."

const no_report = "You have no report on village-pub to retract."

const survey_alone = """
  VOICE: There is a road between the Village and the Pub.
    +15  my survey of 1961 shows Low Street
    +15  in all, and I believe in anything above 0
  """

fn at_minute_100() -> State {
  var state = world_at(:village, 35)
  pass_until(edit state, 100)
  state
}

test "a retraction undoes any number of reports, for free, and the driver may report again" {
  var state = at_minute_100()
  for _ in 0..3 { _ = play(edit state, "ann", "report pub closed") }
  expect play(edit state, "ann", "route pub") == "VOICE: village > farm > pub, 8 km."
  parked = state.driver("ann")

  expect play_at(edit state, 105, "ann", "retract pub") == now_open
  expect play(edit state, "ann", "why pub") == survey_alone
  expect play(edit state, "ann", "route pub") == "VOICE: village > pub, 6 km."
  expect state.driver("ann") == parked
  expect play(edit state, "ann", "look").contains("You have $30. Your record is trust 50:")

  expect play(edit state, "ann", "retract pub") == no_report
  _ = play(edit state, "ann", "report pub closed")
  expect play(edit state, "ann", "why pub").contains("-35  in all")
}

test "a retraction leaves other drivers' reports, and the driver's own elsewhere" {
  var state = at_minute_100()
  for name in players { _ = play(edit state, name, "report pub closed") }
  _ = play(edit state, "ann", "report farm open")
  expect play_at(edit state, 136, "ann", "retract pub") == now_closed
  expect play(edit state, "ann", "why pub") == """
    VOICE: There is no road between the Village and the Pub.
      -45  bo reported it closed 36 min ago (trust 50: 0 borne out, 0 contradicted)
      +15  my survey of 1961 shows Low Street
      -30  in all, and I believe in anything above 0
    """
  expect play(edit state, "ann", "why farm").contains("+45  ann reported it open")
}

test "a report is retracted from either end of its stretch, by a driver who isn't busy" {
  var state = at_minute_100()
  _ = play(edit state, "ann", "report pub closed")
  expect play(edit state, "ann", "retract mill")
    == "There's no direct way from the Village to the Mill."
  expect play(edit state, "ann", "retract village") == "You're at the Village already."
  expect play(edit state, "ann", "retract")
    == "retract PLACE        withdraw your report on the way from here to there, and say nothing"

  _ = play(edit state, "ann", "drive farm")
  refusal = play_at(edit state, 101, "ann", "retract pub")
  expect refusal.ends_with("with 2 min to go.")
  expect refusal == play(edit state, "ann", "report pub open")

  _ = play_at(edit state, 103, "ann", "drive pub")
  expect play_at(edit state, 108, "ann", "retract v") == now_open
}

test "a journey can't be retracted, and doesn't come back once a report has replaced it" {
  var state = at_minute_100()
  _ = play(edit state, "ann", "drive pub")
  expect play_at(edit state, 106, "ann", "retract village") == no_report
  expect play(edit state, "ann", "why village").contains("+50  ann drove it")
  _ = play(edit state, "ann", "report village closed")
  expect play(edit state, "ann", "retract village") == now_open
  expect play(edit state, "ann", "why village") == survey_alone
}

test "a report can be retracted at the water's edge, but a sinking can't" {
  var state = world_at(:village, 45)
  for line in ["drive pub", "report pub closed"] { _ = play(edit state, "ann", line) }
  expect play(edit state, "ann", "retract pub") == now_open
  expect play(edit state, "ann", "continue").starts_with("You continue into the lake.")
  expect play_at(edit state, 12, "ann", "retract pub") == no_report
  expect play(edit state, "ann", "why pub").contains("-50  ann sank on it")
}

test "a journey doesn't check a retracted report, but a verdict that came first stays" {
  (minute, expected) = each((103, 50), (107, 35))
  var state = at_minute_100()
  _ = play(edit state, "ann", "report pub closed")
  _ = play(edit state, "bo", "drive pub")
  expect play_at(edit state, minute, "ann", "retract pub") == now_open
  pass_until(edit state, 110)
  expect trust(state, "ann") == expected
  expect news_for(state, "ann").is_empty() == (expected == 50)
}

test "a report can be retracted until it's six hours old" {
  var state = at_minute_100()
  for name in players { _ = play(edit state, name, "report pub closed") }
  expect play_at(edit state, 459, "ann", "retract pub") == now_open
  expect play_at(edit state, 460, "bo", "retract pub") == no_report

  pass_until(edit state, 480)
  expect state.voice.dossier(:village_pub).entries.is_empty()
}

test "the radio announces a retraction's change of mind in the next minute" {
  var state = at_minute_100()
  _ = play(edit state, "ann", "report pub closed")
  pass_until(edit state, 105)
  seen = state.news.latest
  _ = play(edit state, "ann", "retract pub")
  expect state.news.latest == seen
  pass(edit state, 1)
  expect state.news.since(seen, "bo", true)
    == ["[radio] VOICE: Good news. There is a road between the Village and the Pub."]
}

// All the evidence that has any weight, and the stretch that each piece is about.
fn weighty_evidence(state: State) -> List<(Stretch, Testimony)> {
  Stretch.all.flat_map(stretch => {
    state.voice.case_for(stretch, state.now).testimony
      .filter(one => one.weight != 0)
      .map(one => (stretch, copy one))
  })
}

test "in any game, a retraction takes away just its driver's weight there, whatever the water" (
  start: Place,
  level: Level,
  seed: Int,
) {
  var state = crowded_world(start, level), rng = random.new(seed)
  for _ in 0..60 {
    take_turns(edit state, edit rng)
    ways = atlas.legs_from(state.driver("ann").place)
    way = ways[rng.below(ways.size)]
    var tried = copy state
    var twin = State { ..copy state, terrain: Terrain.new(rng.below(101), rng.below(101)) }
    reply = play(edit tried, "ann", "retract {way.to().name}")
    expect play(edit twin, "ann", "retract {way.to().name}") == reply

    var expected = weighty_evidence(state)
    if reply.starts_with("VOICE: Withdrawn.") {
      expected.retain(((stretch, one)) => stretch != way.stretch or one.witness != :driver("ann"))
    }

    expect weighty_evidence(tried) == expected and weighty_evidence(twin) == expected
    clock.tick(edit state, edit rng)
  }
}
