// Whom a stranded motorist's complaint checks, and what it shows the voice.
import ./accounts { Name }
import ./helpers { add_motorist, news_for, pass, play, world_at }
import ./state { State }

// Returns a world in which four drivers are at the Pub, and only the lake is wet.
fn at_the_pub() -> State {
  var state = world_at(:pub, 10)
  for name in ["cy", "di"] {
    state.sign_up(Name.of(name) else panic("a bad name"), "key")
    _ = state.drivers.update(name, driver => { driver.place = :pub })
  }

  state
}

fn pass_until(edit state: State, minute: Int) { pass(edit state, minute - state.now) }

fn play_at(edit state: State, minute: Int, name: Str, line: Str) {
  pass_until(edit state, minute)
  _ = play(edit state, name, line)
}

// Has the voice send a motorist from the Pub into the lake on chapel-pub.
fn splash_at(edit state: State, minute: Int) {
  pass_until(edit state, minute - 1)
  add_motorist(edit state, :pub_mill, :chapel)
  pass(edit state, 1)
  expect state.motorists.last()?.progress is some(:stranded(leg, since))
    and leg.stretch == :chapel_pub
    and since == minute
}

fn trust(state: State, name: Str) -> Int { state.voice.record(name).trust() }

fn verdicts(state: State, name: Str) -> List<Text> {
  news_for(state, name).filter(item => item.starts_with("VOICE: Your evidence"))
}

test "a liar who takes the lie back and tows is paid, but contradicted" {
  var state = at_the_pub()
  play_at(edit state, 95, "ann", "report chapel open")
  splash_at(edit state, 100)
  play_at(edit state, 104, "ann", "report chapel closed")
  expect not state.voice.believes(:chapel_pub, 104)
  play_at(edit state, 105, "ann", "tow")
  expect verdicts(state, "ann")
    == ["VOICE: Your evidence on chapel-pub was contradicted. My trust in you is 35."]
  expect state.driver("ann").cash == 55
}

test "a crossing that a motorist followed is contradicted, however its driver's story changes" {
  var state = at_the_pub()
  play_at(edit state, 85, "ann", "ford chapel")
  splash_at(edit state, 100)
  play_at(edit state, 101, "ann", "report pub closed")
  play_at(edit state, 102, "ann", "report pub open")
  play_at(edit state, 103, "ann", "report pub closed")
  pass_until(edit state, 120)
  expect trust(state, "ann") == 35
}

type Age = Int where 1 <= it <= 59
type Choice = Int where 0 <= it <= 4

// Each list in `afterward` is what ann does in one minute.
test "whatever I show afterward, a motorist who went in on my word contradicts me" (
  by_truck: Bool,
  age: Age,
  afterward: List<List<Choice>>,
) {
  var state = at_the_pub()
  if by_truck {
    play_at(edit state, 70 - age - 10, "ann", "ford chapel")
  } else {
    play_at(edit state, 70 - age, "ann", "report chapel open")
  }

  splash_at(edit state, 70)
  for choices in afterward.first_items(20) {
    other_end = if state.driver("ann").place == :pub { "chapel" } else { "pub" }
    lines: List<Text> = [
      "report {other_end} closed",
      "report {other_end} open",
      "ford {other_end}",
      "drive {other_end}\ncontinue",
      "tow",
    ]

    for choice in choices {
      for line in lines[choice].lines() { _ = play(edit state, "ann", line) }
    }

    pass(edit state, 1)
  }

  pass_until(edit state, 90)
  expect verdicts(state, "ann")
    == ["VOICE: Your evidence on chapel-pub was contradicted. My trust in you is 35."]
}
