import random

test "why lists each witness once, with age, record and weight" {
  var voice = Voice.new()
  voice.hear(:driver("cy"), :village_pub, true, 0)
  voice.hear(:driver("ann"), :village_pub, true, 300)
  voice.hear(:driver("ann"), :village_pub, true, 310)
  _ = voice.observe(:motorists, :village_pub, false, 340)
  voice.hear(:driver("bo"), :village_pub, false, 400)
  expect why(voice, :village_pub, 400) == """
    VOICE: There is no road between the Village and the Pub.
      -50  bo reported it closed 0 min ago (trust 50: 0 borne out, 0 contradicted)
      +26  ann reported it open 90 min ago (trust 35: 0 borne out, 1 contradicted)
      -25  the motorists sank on it 60 min ago (one witness, trust 30)
      +15  my survey of 1961 shows Low Street
      -34  in all, and I believe in anything above 0
    """
}

type Who = Int where 0 <= it <= 30
type Pause = Int where 0 <= it <= 20

fn shown_weights(text: Str) -> List<Int> {
  text.lines().filter_map(line => (try line.words().first()).to_int())
}

test "the weights that are shown add up to the voice's belief" (
  reports: List<(Who, Bool, Pause)>,
  stretch: Stretch,
) {
  var voice = Voice.new(), now = 0
  for (who, is_open, pause) in reports {
    now += pause
    voice.hear(:driver("d{who}"), stretch, is_open, now)
  }

  text = why(voice, stretch, now)
  var weights = shown_weights(text)
  total = weights.pop() else panic("no total")
  expect weights.sum() == total and (total > 0) == voice.believes(stretch, now)
  expect text.starts_with("VOICE: There is a road") == (total > 0)
}

test "a crowd of witnesses is summed up" {
  var voice = Voice.new()
  for i in 0..100 { voice.hear(:driver("d{i}"), :mill_island, true, 0) }
  expect shown_weights(why(voice, :mill_island, 0)) == List.filled(12, 50) + [4400, 0, 5000]
}

type Event { who: Who, is_open: Bool, is_journey: Bool }

// Returns the line that README.md promises for a witness, and its weight, worked out from scratch.
fn expected_line(voice: Voice, who: Who, event: Event, age: Int) -> (Int, Text) {
  record = voice.record("d{who}")
  (right, wrong) = (record.borne_out(), record.contradicted())
  trust = if who == 0 { 30 } else { max(50 + 5 * right - 15 * wrong, 5) }
  weight = (trust * max(360 - age, 0) / 360) * if event.is_open { 1 } else { -1 }
  deed = match (event.is_journey, event.is_open) {
    (true, true) => "drove it"
    (true, false) => "sank on it"
    (false, true) => "reported it open"
    (false, false) => "reported it closed"
  }

  (
    weight,
    if who == 0 {
      "the motorists {deed} {age} min ago (one witness, trust 30)"
    } else {
      "d{who} {deed} {age} min ago (trust {trust}: {right} borne out, {wrong} contradicted)"
    },
  )
}

test "why lists the weightiest witnesses, each with their own latest evidence" (
  seed: Int,
  stretch: Stretch,
) {
  var voice = Voice.new(), rng = random.new(seed), now = 0, latest = Map<Who, (Event, Int)>()
  for _ in 0..rng.below(80) {
    event = Event { who: rng.below(31), is_open: rng.below(2) == 0, is_journey: rng.below(2) == 0 }
    now += rng.below(21)
    witness: evidence.Witness = if event.who == 0 { :motorists } else { :driver("d{event.who}") }
    if event.is_journey {
      _ = voice.observe(witness, stretch, event.is_open, now)
    } else {
      voice.hear(witness, stretch, event.is_open, now)
    }

    latest[event.who] = (event, now)
  }

  var unlisted = latest.map((who, (event, at)) => expected_line(voice, who, event, now - at))
  unlisted.retain(((weight, _)) => weight != 0)
  lines = why(voice, stretch, now).lines().map(line => copy line.trim())
  listed = min(unlisted.size, 12)
  for line in lines[1..1 + listed] {
    (number, rest) = line.cut_text("  ")
    at = unlisted.find_where(((weight, text)) => number.to_int() == weight and rest == text)
      else panic("nobody said that: {line}")
    (weight, _) = unlisted.remove(at)
    expect unlisted.all(((other, _)) => other.abs() <= weight.abs())
  }

  expect lines.size == listed + if unlisted.is_empty() { 3 } else { 4 }
  if not unlisted.is_empty() {
    expect lines[13].ends_with("  {unlisted.size} more, taken together")
    expect shown_weights(lines[13]) == [unlisted.sum(((weight, _)) => weight)]
  }
}
