import random
import ./atlas { Place }
import ./clock
import ./helpers { crowded_world, news_for, pass, play, players, take_turns, world_at }
import ./terrain { Level }

test "nothing is left of a driver's news six hours after their last trip" {
  var state = world_at(:village, 35)
  for trip in 0..25 {
    _ = play(edit state, "ann", if trip % 2 == 0 { "go farm" } else { "go village" })
    pass(edit state, 3)
  }

  expect news_for(state, "ann").size == 50
  pass(edit state, 360)
  expect news_for(state, "ann").size == 0
}

// The players leave at some minute, but verdicts and rewards may still come for them.
test "in any game, the news on file is just each audience's last 50 items of the last six hours" (
  start: Place,
  level: Level,
  seed: Int,
) {
  var state = crowded_world(start, level), rng = random.new(seed)
  audiences = players + [everyone]
  var told = Map.of(audiences, audience => (copy audience, List<(Int, Text)>()))
  leaving = rng.below(400)
  while state.now < 420 {
    seen = state.news.latest
    clock.tick(edit state, edit rng)
    if state.now < leaving { take_turns(edit state, edit rng) }

    var on_file = 0
    for audience, edit items in told {
      for text in state.news.since(seen, audience, false) { items.push((state.now, text)) }
      items.retain(((at, _)) => state.now - at < 6 * 60)
      expect news_for(state, audience) == items.last_items(50).map(((_, text)) => copy text)
      on_file += min(items.size, 50)
    }

    expect state.news.notices.size() == on_file
  }
}
