import ./clock
import ./helpers { add_motorist, news_for, pass, play, world_at }

test "a motorist follows the voice onto a flooded road, and complains 20 minutes later" {
  var state = world_at(:village, 45)
  add_motorist(edit state, :village_island, :pub)
  pass(edit state, 1)
  expect state.motorists[0].progress is :stranded(leg, 1) and leg.stretch == :village_pub
  expect state.news.since(0, "ann", true)
    .any(item => item.starts_with("[radio] Mr Test has continued into the lake on village-pub"))

  pass(edit state, 19)
  expect state.voice.believes(:village_pub, state.now)
  pass(edit state, 1)
  expect not state.voice.believes(:village_pub, state.now)

  pass(edit state, 39)
  expect state.motorists[0].progress is :stranded(_, _)
  pass(edit state, 1)
  expect state.motorists[0].progress is :resting(_) and state.motorists[0].place == :village
}

test "the radio announces the first splash on a stretch, and then every fourth" {
  var state = world_at(:village, 45)
  for _ in 0..6 { add_motorist(edit state, :village_island, :pub) }
  pass(edit state, 1)
  radio = state.news.since(0, "ann", true)
  expect radio.size == 2 and radio[1].ends_with("That makes 5.")
}

test "an honest report sends a motorist the dry way" {
  var state = world_at(:village, 45)
  _ = play(edit state, "ann", "report pub closed")
  add_motorist(edit state, :village_island, :pub)
  pass(edit state, 9)
  expect state.motorists[0].place == :pub and state.motorists[0].progress is :resting(_)
}

test "a motorist follows the amphibious truck, and its driver is blamed" {
  var state = world_at(:pub, 20)
  _ = play(edit state, "ann", "ford chapel")
  pass(edit state, 10)
  add_motorist(edit state, :pub_mill, :chapel)
  pass(edit state, 31)
  expect state.motorists[0].progress is :stranded(leg, _) and leg.stretch == :chapel_pub
  expect news_for(state, "ann").last()
    == "VOICE: Your evidence on chapel-pub was contradicted. My trust in you is 35."
}

test "left alone for days, the crowd keeps moving, keeps sinking, and is one witness" {
  var state = State {}, rng = random.new(each(1, 2, 3)), stranded = 0, moving = 0
  for _ in 0..3000 {
    clock.tick(edit state, edit rng)
    stranded += state.motorists.count(motorist => motorist.progress is :stranded(_, _))
    moving += state.motorists.count(motorist => motorist.progress is :driving(_, _))
  }

  // On average there's always someone to tow, but most of the crowd is on land.
  expect 1 <= stranded / 3000 <= 6 and moving / 3000 >= 6
  expect atlas.Stretch.all.all(stretch => state.voice.dossier(stretch).entries.size <= 1)
}
