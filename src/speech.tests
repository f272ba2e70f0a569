test "why lists each witness once, with age, record and weight" {
  var voice = Voice.new()
  voice.hear(:driver("cy"), :village_pub, true, 0)
  voice.hear(:driver("ann"), :village_pub, true, 300)
  voice.hear(:driver("ann"), :village_pub, true, 310)
  _ = voice.observe(:motorists, :village_pub, false, 340)
  voice.hear(:driver("bo"), :village_pub, false, 400)
  expect why(voice, :village_pub, 400) == """
    VOICE: There is no road between the Village and the Pub.
      -50  bo reported it closed 0 min ago (trust 50: 0 borne out, 0 contradicted)
      +26  ann reported it open 90 min ago (trust 35: 0 borne out, 1 contradicted)
      -25  the motorists sank on it 60 min ago (one witness, trust 30)
      +15  my survey of 1961 shows Low Street
      -34  in all, and I believe in anything above 0
    """
}

type Who = Int where 0 <= it <= 30
type Pause = Int where 0 <= it <= 20

fn shown_weights(text: Str) -> List<Int> {
  text.lines().filter_map(line => (try line.words().first()).to_int())
}

test "the weights that are shown add up to the voice's belief" (
  reports: List<(Who, Bool, Pause)>,
  stretch: Stretch,
) {
  var voice = Voice.new(), now = 0
  for (who, is_open, pause) in reports {
    now += pause
    voice.hear(:driver("d{who}"), stretch, is_open, now)
  }

  text = why(voice, stretch, now)
  var weights = shown_weights(text)
  total = weights.pop() else panic("no total")
  expect weights.sum() == total and (total > 0) == voice.believes(stretch, now)
  expect text.starts_with("VOICE: There is a road") == (total > 0)
}

test "a crowd of witnesses is summed up" {
  var voice = Voice.new()
  for i in 0..100 { voice.hear(:driver("d{i}"), :mill_island, true, 0) }
  expect shown_weights(why(voice, :mill_island, 0)) == List.filled(12, 50) + [4400, 0, 5000]
}
