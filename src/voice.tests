const ann: Witness = :driver("ann")
const bo: Witness = :driver("bo")

fn believed_until(voice: Voice, stretch: Stretch, from: Minute) -> Int? {
  for now in from..from + 1000 {
    if not voice.believes(stretch, now) { return now }
  }

  none
}

test "with no reports, the voice believes just the old survey" {
  stretch = each(Stretch.all)
  expect Voice.new().believes(stretch, 0) == (stretch.survey_name is not none)
}

test "one crossing makes a road, until it fades" {
  var voice = Voice.new()
  expect voice.route(:chapel, :pub, 0)?.km == 8
  _ = voice.observe(ann, :chapel_pub, true, 0)
  expect voice.route(:chapel, :pub, 0)?.km == 5 and voice.route(:pub, :chapel, 0)?.km == 5
  expect believed_until(voice, :chapel_pub, 0) == 353
}

test "a closure outweighs the survey while it's fresh, and a tie isn't believed" {
  var voice = Voice.new()
  voice.hear(ann, :village_pub, false, 0)
  expect voice.route(:village, :pub, 0)?.km == 8
  expect not voice.believes(:village_pub, 252) and voice.believes(:village_pub, 253)
}

test "a newer report beats an older one" {
  var voice = Voice.new()
  voice.hear(ann, :chapel_pub, false, 0)
  voice.hear(bo, :chapel_pub, true, 0)
  expect not voice.believes(:chapel_pub, 0)
  voice.hear(bo, :chapel_pub, true, 30)
  expect voice.believes(:chapel_pub, 30)
}

test "a hundred repeats don't outvote two witnesses" {
  var voice = Voice.new()
  voice.hear(bo, :chapel_pub, false, 0)
  _ = voice.observe(:motorists, :chapel_pub, false, 0)
  for now in 0..100 {
    voice.hear(ann, :chapel_pub, true, now)
    expect not voice.believes(:chapel_pub, now)
  }
}

test "a journey checks other drivers' recent reports, and never the traveler's own" {
  var voice = Voice.new()
  voice.hear(ann, :chapel_pub, true, 0)
  voice.hear(bo, :chapel_pub, false, 0)
  expect voice.observe(ann, :chapel_pub, true, 10) == [("bo", false)]
  expect voice.observe(:motorists, :chapel_pub, true, 69) == [("ann", true)]
  expect voice.trust(ann) == 55 and voice.trust(bo) == 35

  voice.hear(bo, :pub_mill, false, 100)
  expect voice.observe(ann, :pub_mill, true, 160) == []
}

test "repeating a report or a journey gets a driver checked at most once an hour" {
  var voice = Voice.new(), checked_at = List<Int>()
  for now in 0..150 {
    voice.hear(ann, :pub_mill, now % 2 == 0, now)
    if voice.observe(bo, :pub_mill, true, now) != [] { checked_at.push(now) }
  }

  expect checked_at == [0, 60, 120]
}

test "a retracted report has no weight, and no journey checks it" {
  (is_open, got_through) = (each(false, true), each(false, true))
  var voice = Voice.new()
  voice.hear(ann, :chapel_pub, is_open, 0)
  expect voice.retract("ann", :chapel_pub, 5)
  expect voice.case_for(:chapel_pub, 5).testimony.all(one => one.weight == 0)
  expect voice.observe(bo, :chapel_pub, got_through, 10) == []
}

test "only a report can be retracted, and only once" {
  var voice = Voice.new()
  expect not voice.retract("ann", :pub_mill, 0)
  _ = voice.observe(ann, :pub_mill, each(false, true), 0)
  expect not voice.retract("ann", :pub_mill, 0)
  voice.hear(ann, :pub_mill, true, 0)
  expect not voice.retract("bo", :pub_mill, 0) and not voice.retract("ann", :pub_farm, 0)
  expect voice.retract("ann", :pub_mill, 0)
  expect not voice.retract("ann", :pub_mill, 0)
}

test "retracting a report and making it again doesn't get a driver checked twice in an hour" {
  var voice = Voice.new(), checked_at = List<Int>()
  for now in 0..150 {
    voice.hear(ann, :pub_mill, true, now)
    if voice.observe(bo, :pub_mill, true, now) != [] { checked_at.push(now) }
    expect voice.retract("ann", :pub_mill, now)
    voice.forget_faded(now)
  }

  expect checked_at == [0, 60, 120]
}

test "a record is the last ten checks, so a liar can recover" {
  var record = Record.new()
  for _ in 0..30 { record = record.with_check(false) }
  expect record.trust() == 5
  for _ in 0..10 { record = record.with_check(true) }
  expect record.trust() == 100 and record.with_check(false).trust() == 80
}

type Who = Int where 0 <= it <= 2
type Pause = Int where 0 <= it <= 200
type Event { who: Who, is_open: Bool, is_journey: Bool, pause: Pause }

// Returns the voice after these events, each of which happens `times` times in a row.
fn voice_after(events: [Event], times: Int, forgets: Bool) -> (Voice, Minute) {
  var voice = Voice.new(), now = 0
  for event in events {
    now += event.pause
    if forgets { voice.forget_faded(now) }
    witness = [ann, bo, Witness.motorists][event.who]
    for _ in 0..times {
      if event.is_journey {
        _ = voice.observe(witness, :pub_mill, event.is_open, now)
      } else {
        voice.hear(witness, :pub_mill, event.is_open, now)
      }
    }
  }

  (voice, now)
}

fn weights(outcome: (Voice, Minute)) -> List<Int> {
  (voice, now) = outcome
  voice.case_for(:pub_mill, now).testimony.map(one => one.weight).filter(w => w != 0).sorted()
}

test "doing everything three times is the same as doing it once" (events: List<Event>) {
  expect weights(voice_after(events, 3, false)) == weights(voice_after(events, 1, false))
}

test "forgetting faded reports changes no weight" (events: List<Event>) {
  expect weights(voice_after(events, 1, true)) == weights(voice_after(events, 1, false))
}
