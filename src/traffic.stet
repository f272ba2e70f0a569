// Moves the motorists. They follow the voice without looking, so they meet the real terrain the
// hard way.
import random { Rng }
import ./atlas { Leg, Place }
import ./lessons
import ./motorists { minutes_to_complain, Motorist }
import ./state { State }

const minutes_to_wrecker = 60

const minutes_to_dry_out = 10

pub fn advance(edit state: State, edit rng: Rng) {
  claim lessons.explain(
    lessons.of_motorists(old state.motorists, state.splashes, state.now),
    old state.voice,
    state.voice,
    state.now,
  )
  claim identical(state, State {
    ..old state,
    voice: state.voice,
    news: state.news,
    motorists: state.motorists,
  })

  for i in 0..state.motorists.size {
    // So far, the voice has learned just from the motorists who have moved.
    invariant lessons.explain(
      lessons.of_motorists((old state.motorists)[..i], state.splashes, state.now),
      old state.voice,
      state.voice,
      state.now,
    )

    spec between = state.voice
    var motorist = copy state.motorists[i]
    move(edit state, edit motorist, edit rng)
    state.motorists[i] = motorist
    proof lessons.one_after_another(
      lessons.of_motorists((old state.motorists)[..i], state.splashes, state.now),
      lessons.of_motorist((old state.motorists)[i], state.splashes, state.now),
      old state.voice,
      between,
      state.voice,
      state.now,
    )
  }
}

// Whether the motorist has just turned onto a shortest believed route, and is in the lake unless
// it's dry. They only rest if they've arrived, or if the voice believes in no route.
spec fn is_obeying(motorist: Motorist, state: State) -> Bool {
  (from, to) = (motorist.place, motorist.destination)
  match motorist.progress {
    :driving(leg, until) => state.voice.points_along(leg, from, to, state.now)
      and state.terrain.is_dry(leg.stretch)
      and until == state.now + leg.stretch.km
    :stranded(leg, since) => state.voice.points_along(leg, from, to, state.now)
      and not state.terrain.is_dry(leg.stretch)
      and since == state.now
    :resting(_) => from == to or state.voice.has_no_route(from, to, state.now)
  }
}

fn move(edit state: State, edit motorist: Motorist, edit rng: Rng) {
  // A motorist never sets off except where the voice sends them.
  claim match old motorist.progress {
    :resting(until) if until <= state.now =>
      motorist.place == old motorist.place and is_obeying(motorist, state)
    :driving(leg, until) if until <= state.now => motorist.place == leg.to()
      and motorist.destination == old motorist.destination
      and is_obeying(motorist, state)
    :stranded(_, since) if state.now >= since + 60 =>
      motorist.place == old motorist.place and motorist.progress is :resting(_)
    else => motorist == old motorist
  }

  claim lessons.explain(
    lessons.of_motorist(old motorist, state.splashes, state.now),
    old state.voice,
    state.voice,
    state.now,
  )
  claim identical(state, State { ..old state, voice: state.voice, news: state.news })

  match motorist.progress {
    :resting(until) => if until <= state.now {
      elsewhere = Place.all.filter(place => place != motorist.place)
      motorist.destination = elsewhere[rng.below(elsewhere.size)]
      obey_voice(edit state, edit motorist, edit rng)
    }
    :driving(leg, until) => if until <= state.now {
      motorist.place = leg.to()
      state.record_journey(:motorists, leg.stretch, true)
      obey_voice(edit state, edit motorist, edit rng)
    }
    :stranded(leg, since) => if state.now - since == minutes_to_complain {
      state.record_complaint(leg.stretch, since)
    } else if state.now - since >= minutes_to_wrecker {
      motorist.progress = :resting(state.now + minutes_to_dry_out)
    }
  }
}

fn obey_voice(edit state: State, edit motorist: Motorist, edit rng: Rng) {
  route = state.voice.route(motorist.place, motorist.destination, state.now)

  // A motorist who has arrived rests, and so does one for whom the voice has no route.
  leg = route?.legs.first() else {
    motorist.progress = :resting(state.now + 5 + rng.below(15))
    return
  }

  if state.terrain.is_dry(leg.stretch) {
    motorist.progress = :driving(leg, state.now + leg.stretch.km)
  } else {
    already_in = state.motorists.count(other => {
      other.progress is :stranded(theirs, _) and theirs.stretch == leg.stretch
    })

    motorist.progress = :stranded(leg, state.now)

    // Announcing every splash would drown out what the players are typing.
    if already_in % 4 == 0 {
      state.news.broadcast(splash(motorist.name, leg, already_in, edit rng), state.now)
    }
  }
}

// Puts a stranded motorist ashore. One who hasn't yet complained to the voice does so now.
pub fn rescue(edit state: State, at: Size, shore: Place) {
  claim lessons.explain(
    lessons.of_rescue((old state.motorists)[at], state.splashes, state.now),
    old state.voice,
    state.voice,
    state.now,
  )

  :stranded(leg, since) = state.motorists[at].progress else panic("only the stranded are rescued")
  if state.now - since < minutes_to_complain { state.record_complaint(leg.stretch, since) }

  state.motorists[at].place = shore
  state.motorists[at].progress = :resting(state.now + minutes_to_dry_out)
}

const remarks: List<Text> = [
  "with the indicator on",
  "at exactly the speed limit",
  "past three warning signs",
  "and has switched on the wipers",
  "and is awaiting further instructions",
  "to the alarm of some ducks",
  "saying that it must be a shortcut",
  "with a caravan in tow",
]

fn splash(name: Str, leg: Leg, already_in: Int, edit rng: Rng) -> Text {
  tally = if already_in == 0 { "" } else { " That makes {already_in + 1}." }
  "{name} has continued into the lake on {leg.stretch.label()}, {remarks[rng.below(remarks.size)]}.{tally}"
}
