// Whom a stranded motorist's complaint checks, and what it shows the voice.
import random
import ./atlas { Stretch }
import ./helpers {
  add_driver, add_motorist, likely_line, news_for, pass, pass_until, play, play_at, players, trust,
  world_at,
}
import ./speech
import ./splashes { Splashes }
import ./state { State }
import ./terrain { Level, Terrain }

// Returns a world in which four drivers are at the Pub, and only the lake is wet.
fn at_the_pub() -> State {
  var state = world_at(:pub, 10)
  for name in ["cy", "di"] { add_driver(edit state, name, :pub) }
  state
}

// Has the voice send a motorist from the Pub into the lake on chapel-pub.
fn splash_at(edit state: State, minute: Int) {
  pass_until(edit state, minute - 1)
  add_motorist(edit state, :pub_mill, :chapel)
  pass(edit state, 1)
  expect state.motorists.last()?.progress is some(:stranded(leg, since))
    and leg.stretch == :chapel_pub
    and since == minute
}

fn verdicts(state: State, name: Str) -> List<Text> {
  news_for(state, name).filter(item => item.starts_with("VOICE: Your evidence"))
}

fn why(state: State, stretch: Stretch) -> Text { speech.why(state.voice, stretch, state.now) }

test "a liar who takes the lie back and tows is paid, but contradicted" {
  var state = at_the_pub()
  _ = play_at(edit state, 95, "ann", "report chapel open")
  splash_at(edit state, 100)
  _ = play_at(edit state, 104, "ann", "report chapel closed")
  expect not state.voice.believes(:chapel_pub, 104)
  _ = play_at(edit state, 105, "ann", "tow")
  expect verdicts(state, "ann")
    == ["VOICE: Your evidence on chapel-pub was contradicted. My trust in you is 35."]
  expect state.driver("ann").cash == 55
  expect why(state, :chapel_pub) == """
    VOICE: There is no road between the Chapel and the Pub.
      -34  ann reported it closed 1 min ago (trust 35: 0 borne out, 1 contradicted)
      -29  the motorists sank on it 5 min ago (one witness, trust 30)
        0  my survey of 1961 shows nothing there
      -63  in all, and I believe in anything above 0
    """
}

test "a crossing that a motorist followed is contradicted, however its driver's story changes" {
  var state = at_the_pub()
  _ = play_at(edit state, 85, "ann", "ford chapel")
  splash_at(edit state, 100)
  _ = play_at(edit state, 101, "ann", "report pub closed")
  _ = play_at(edit state, 102, "ann", "report pub open")
  _ = play_at(edit state, 103, "ann", "report pub closed")
  pass_until(edit state, 120)
  expect trust(state, "ann") == 35
}

test "a sinking is unknown until the complaint, and a second one within the hour checks nobody" {
  var state = at_the_pub()
  for minute in 95..=119 {
    if minute is 100 | 110 { splash_at(edit state, minute) }
    _ = play_at(edit state, minute, "ann", "report chapel open")
  }

  expect trust(state, "ann") == 50 and not why(state, :chapel_pub).contains("sank")
  pass_until(edit state, 120)
  expect trust(state, "ann") == 35
  expect why(state, :chapel_pub).contains("-28  the motorists sank on it 20 min ago")
  pass_until(edit state, 130)
  expect trust(state, "ann") == 35
}

test "after the splash, a report of open isn't blamed, and one of closed is borne out" {
  var state = at_the_pub()
  _ = play_at(edit state, 95, "ann", "report chapel open")
  splash_at(edit state, 100)
  _ = play_at(edit state, 100, "bo", "report chapel open")
  _ = play_at(edit state, 100, "cy", "report chapel closed")
  pass_until(edit state, 120)
  expect trust(state, "ann") == 35 and trust(state, "cy") == 55
  expect trust(state, "bo") == 50 and verdicts(state, "bo") == []
}

test "a word is blamed if it's under an hour old at the splash" {
  (minute, expected) = each((41, 35), (40, 50))
  var state = at_the_pub()
  _ = play_at(edit state, minute, "ann", "report chapel open")
  splash_at(edit state, 100)
  pass_until(edit state, 120)
  expect trust(state, "ann") == expected
}

test "a crossing that ends in the minute of the splash came before it" {
  var state = at_the_pub()
  _ = play_at(edit state, 90, "ann", "ford chapel")
  splash_at(edit state, 100)
  _ = play_at(edit state, 100, "ann", "report pub closed")
  _ = play_at(edit state, 100, "ann", "tow")
  expect trust(state, "ann") == 35
}

test "a lie that's taken back before the splash isn't blamed" {
  var state = at_the_pub()
  _ = play_at(edit state, 90, "ann", "report chapel open")
  _ = play_at(edit state, 95, "ann", "report chapel closed")
  for name in ["bo", "cy"] { _ = play_at(edit state, 96, name, "report chapel open") }
  splash_at(edit state, 100)
  pass_until(edit state, 120)
  expect trust(state, "ann") == 55 and trust(state, "bo") == 35 and trust(state, "cy") == 35
}

test "retracting a lie saves its teller just if that comes before the splash" {
  (minute, expected) = each((99, 50), (100, 35), (119, 35))
  var state = at_the_pub()
  for name in ["ann", "bo"] { _ = play_at(edit state, 95, name, "report chapel open") }
  if minute >= 100 { splash_at(edit state, 100) }
  pass_until(edit state, minute)
  expect play(edit state, "ann", "retract chapel").starts_with("VOICE: Withdrawn.")
  if minute < 100 { splash_at(edit state, 100) }
  pass_until(edit state, 120)
  expect trust(state, "ann") == expected and trust(state, "bo") == 35
  expect not why(state, :chapel_pub).contains("ann")
}

test "a lie that's retracted is still blamed once the voice has done its hourly forgetting" {
  var state = at_the_pub()
  _ = play_at(edit state, 51, "ann", "report chapel open")
  splash_at(edit state, 110)
  _ = play_at(edit state, 111, "ann", "retract chapel")
  pass_until(edit state, 130)
  expect trust(state, "ann") == 35
}

test "a complaint doesn't bear out a report of closed that has been retracted" {
  var state = at_the_pub()
  _ = play_at(edit state, 95, "ann", "report chapel open")
  splash_at(edit state, 100)
  for name in ["bo", "cy"] { _ = play_at(edit state, 101, name, "report chapel closed") }
  _ = play_at(edit state, 102, "bo", "retract chapel")
  pass_until(edit state, 120)
  expect verdicts(state, "bo") == [] and trust(state, "cy") == 55
}

// Village-pub floods at 40.
fn set_level_at(edit state: State, minute: Int, level: Level) {
  pass_until(edit state, minute - 1)
  state.terrain = Terrain.new(level, level)
}

// Village-pub floods at minute 100, as a motorist turns onto it, and reopens at 102.
fn flood_low_street(edit state: State) {
  set_level_at(edit state, 100, 40)
  add_motorist(edit state, :village_island, :pub)
  set_level_at(edit state, 102, 39)
  pass_until(edit state, 102)
  expect state.motorists.last()?.progress is some(:stranded(_, 100))
}

// Removes the motorists who are on land, so that they make no more journeys.
fn send_home(edit state: State) {
  state.motorists.retain(motorist => motorist.progress is :stranded(_, _))
}

test "a sinking doesn't check a driver who drove the road once it had reopened" {
  var state = at_the_pub()
  flood_low_street(edit state)
  _ = play_at(edit state, 103, "di", "drive village")
  pass_until(edit state, 120)
  expect why(state, :village_pub).contains("di drove it 11 min ago")
  expect verdicts(state, "di") == []
}

test "a sinking doesn't replace the journey of a motorist who set off after it" {
  var state = at_the_pub()
  flood_low_street(edit state)
  add_motorist(edit state, :village_island, :pub)
  pass_until(edit state, 109)
  send_home(edit state)
  pass_until(edit state, 120)
  expect why(state, :village_pub).contains("+29  the motorists drove it 11 min ago")
}

test "a sinking replaces the journey of a motorist who set off before it and arrived after" {
  var state = at_the_pub()
  pass_until(edit state, 94)
  add_motorist(edit state, :village_island, :pub)
  flood_low_street(edit state)
  expect why(state, :village_pub).contains("the motorists drove it 1 min ago")
  send_home(edit state)
  pass_until(edit state, 120)
  expect why(state, :village_pub).contains("-28  the motorists sank on it 20 min ago")
}

test "a sinking doesn't replace a later one, but still checks the drivers" {
  var state = at_the_pub()
  _ = play_at(edit state, 95, "ann", "report chapel open")
  splash_at(edit state, 100)
  splash_at(edit state, 110)
  state.motorists.reverse()  // A tow takes the first in the list.
  _ = play_at(edit state, 112, "bo", "tow")
  _ = play_at(edit state, 113, "cy", "report chapel closed")
  pass_until(edit state, 120)
  expect why(state, :chapel_pub).count("the motorists") == 1
  expect why(state, :chapel_pub).contains("-29  the motorists sank on it 10 min ago")
  expect trust(state, "cy") == 55
}

type Age = Int where 1 <= it <= 59
type Choice = Int where 0 <= it <= 5

// Each list in `afterward` is what ann does in one minute.
test "whatever I show afterward, a motorist who went in on my word contradicts me" (
  by_truck: Bool,
  age: Age,
  afterward: List<List<Choice>>,
) {
  var state = at_the_pub()
  if by_truck {
    _ = play_at(edit state, 70 - age - 10, "ann", "ford chapel")
  } else {
    _ = play_at(edit state, 70 - age, "ann", "report chapel open")
  }

  splash_at(edit state, 70)
  for choices in afterward.first_items(20) {
    other_end = if state.driver("ann").place == :pub { "chapel" } else { "pub" }
    lines: List<Text> = [
      "report {other_end} closed",
      "report {other_end} open",
      "retract {other_end}",
      "ford {other_end}",
      "drive {other_end}\ncontinue",
      "tow",
    ]

    for choice in choices {
      for line in lines[choice].lines() { _ = play(edit state, "ann", line) }
    }

    pass(edit state, 1)
  }

  pass_until(edit state, 90)
  expect verdicts(state, "ann")
    == ["VOICE: Your evidence on chapel-pub was contradicted. My trust in you is 35."]
}

test "until a motorist complains, the voice is just as it would be with them still on the road" (
  seed: Int,
) {
  var state = at_the_pub(), rng = random.new(seed)
  _ = play_at(edit state, 0, "ann", "report chapel open")
  splash_at(edit state, 5)
  var twin = copy state
  :stranded(leg, _) = state.motorists[0].progress else panic("they've just gone in")
  twin.motorists[0].progress = :driving(leg, 100)
  twin.splashes = Splashes.new()
  while state.now < 25 {
    for name in players {
      line = likely_line(state.driver(name).place, edit rng)
      if line != "tow" {
        expect play(edit state, name, line) == play(edit twin, name, line)
      }

      expect play(edit state, name, "route tower") == play(edit twin, name, "route tower")
      expect trust(state, name) == trust(twin, name)
    }

    expect Stretch.all.all(stretch => why(state, stretch) == why(twin, stretch))
    pass(edit state, 1)
    pass(edit twin, 1)
  }

  expect why(state, :chapel_pub) != why(twin, :chapel_pub)
}
