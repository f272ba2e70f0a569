// Telling the voice about a stretch, and taking that back. Nothing here may look at the water.
import ./atlas { Place, Stretch }
import ./lessons
import ./refusal { refuse }
import ./speech
import ./state { State }

// A driver has to be at one end of the stretch, but needn't tell the truth.
pub fn report(edit state: State, name: Str, to: Place, is_open: Bool) -> Text {
  claim succeeds
    == ((old state).drivers.row(name) is some(driver)
      and driver.activity is not :busy(_, _)
      and atlas.leg_between(driver.place, to) is not none)
  claim if succeeds { state.has_one_report_since(old state) }
  claim if succeeds {
    (old state).drivers.row(name) is some(driver)
      and atlas.leg_between(driver.place, to) is some(leg)
      and lessons.explain(
        [:report(name, leg.stretch, is_open)],
        old state.voice,
        state.voice,
        state.now,
      )
  }

  stretch = atlas.way_out(state.free_driver(name).place, to).stretch
  state.voice.hear(:driver(name), stretch, is_open, state.now)
  proof is_one_report(old state, state, name, stretch, is_open)
  speech.acknowledge(state.voice, stretch, is_open, state.now)
}

pub fn retract(edit state: State, name: Str, to: Place) -> Text {
  // Whether it's accepted, what it does and what the voice answers are all fixed without the water.
  claim succeeds
    == ((old state).drivers.row(name) is some(driver)
      and driver.activity is not :busy(_, _)
      and atlas.leg_between(driver.place, to) is some(leg)
      and (old state.voice).dossier(leg.stretch).can_retract(name, state.now))
  claim if succeeds { state.has_one_retraction_since(old state) }
  claim if succeeds {
    (old state).drivers.row(name) is some(driver)
      and atlas.leg_between(driver.place, to) is some(leg)
      and lessons.explain([:retraction(name, leg.stretch)], old state.voice, state.voice, state.now)
      and result == speech.acknowledge_retraction(state.voice, leg.stretch, state.now)
  }

  // It's free, and takes no time.
  claim identical(state, State { ..old state, voice: state.voice })

  stretch = atlas.way_out(state.free_driver(name).place, to).stretch
  if not state.voice.retract(name, stretch, state.now) {
    fail refuse("You have no report on {stretch.label()} to retract.")
  }

  proof is_one_retraction(old state, state, name, stretch)
  speech.acknowledge_retraction(state.voice, stretch, state.now)
}

// The rules in state.stet only say that some driver spoke of some stretch. These two lemmas tell
// the prover which, since its own search for them is slow and may give up.
proof fn is_one_report(before: State, after: State, name: Text, stretch: Stretch, is_open: Bool) {
  require before.is_free_beside(name, stretch)
  require lessons.explain([:report(name, stretch, is_open)], before.voice, after.voice, after.now)
  claim after.has_one_report_since(before)
}

proof fn is_one_retraction(before: State, after: State, name: Text, stretch: Stretch) {
  require before.is_free_beside(name, stretch)
  require before.voice.dossier(stretch).can_retract(name, after.now)
  require lessons.explain([:retraction(name, stretch)], before.voice, after.voice, after.now)
  claim after.has_one_retraction_since(before)
}
