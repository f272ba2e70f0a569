// The whole world, as it's saved.
import server/saved_state
import server/store
import ./accounts { Accounts, Name }
import ./atlas { Stretch }
import ./drivers { Driver }
import ./evidence { Minute, Witness }
import ./lessons
import ./motorists { Motorist }
import ./news { News }
import ./terrain { Terrain }
import ./voice { Voice }

pub data State {
  now: Minute = 0,
  terrain: Terrain = Terrain.new(35, 75),
  voice: Voice = Voice.new(),
  accounts: Accounts = Accounts.new(),
  drivers: store.Table<Text, Driver> = store.Table(),
  motorists: List<Motorist> = motorists.crowd(),
  news: News = News.new(),

  // The roads that the radio last said the voice believes in.
  announced_roads: List<Stretch> = Stretch.all.filter(stretch => stretch.survey_name is not none),
}

pub State is store.Tables

pub const database = saved_state.Database<State>.new()

pub State is saved_state.Stored {
  fn rules(before: State, after: State, edit tx: saved_state.Tx) {
    tx.guard_rule("time never goes back", after.now >= before.now)
  }
}

pub fn State.sign_up(edit self, name: Name, key: Str) {
  @accounts.open(name, key)
  @drivers.insert(name, Driver {})
}

pub fn State.driver(self, name: Str) -> Driver {
  @drivers.get(name) else panic("a driver is added at sign-up, and never removed")
}

// Shows the voice a journey, and tells each driver whose report it bears out or contradicts.
pub fn State.record_journey(edit self, traveler: Witness, stretch: Stretch, got_through: Bool) {
  claim lessons.explain([:journey(traveler, stretch, got_through)], old @voice, @voice, @now)
  claim identical(self, State { ..old self, voice: @voice, news: @news })

  for (name, was_right) in @voice.observe(traveler, stretch, got_through, @now) {
    verdict = if was_right { "was borne out" } else { "was contradicted" }
    trust = @voice.record(name).trust()
    @news.tell(
      name,
      "VOICE: Your evidence on {stretch.label()} {verdict}. My trust in you is {trust}.",
    )
  }
}
