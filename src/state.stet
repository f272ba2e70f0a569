// The whole world, as it's saved.
import server/saved_state
import server/store
import ./accounts { Accounts, Name }
import ./drivers { Driver }
import ./evidence { Minute }
import ./terrain { Terrain }
import ./voice { Voice }

pub data State {
  now: Minute = 0,
  terrain: Terrain = Terrain.new(35, 75),
  voice: Voice = Voice.new(),
  accounts: Accounts = Accounts.new(),
  drivers: store.Table<Text, Driver> = store.Table(),
}

pub State is store.Tables

pub const database = saved_state.Database<State>.new()

pub State is saved_state.Stored {
  fn rules(before: State, after: State, edit tx: saved_state.Tx) {
    tx.guard_rule("time never goes back", after.now >= before.now)
  }
}

pub fn State.sign_up(edit self, name: Name, key: Str) {
  @accounts.open(name, key)
  @drivers.insert(name, Driver {})
}

pub fn State.driver(self, name: Str) -> Driver {
  @drivers.get(name) else panic("a driver is added at sign-up, and never removed")
}
