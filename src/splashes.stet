// On whose word each motorist went into the lake. It's kept apart from the voice, which mustn't
// know of a splash until the motorist complains.
import server/store
import ./atlas { Stretch }
import ./evidence { Minute }
import ./motorists { minutes_to_complain, Motorist }
import ./voice { Voice }

data Splash { vouchers: Set<Text> }

// Motorists who go in on one stretch in the same minute share a row.
pub type Splashes {
  rows: store.Table<(Int, Text), Splash> = store.Table(),  // by minute, and then the stretch's name
}

pub Splashes is store.Tables

pub fn Splashes.new() -> Splashes { Splashes {} }

// The drivers who were vouching for the stretch at a splash, or none if it isn't noted.
pub fn Splashes.vouchers(self, stretch: Stretch, splash: Minute) -> Set<Text>? {
  (try @rows.get((splash, stretch.name))).vouchers
}

// Notes each new splash, and forgets those whose complaints have been made. This has to run before
// any driver can show more.
pub fn Splashes.catch_up(edit self, motorists: [Motorist], voice: Voice, now: Minute) {
  _ = @rows.remove_range(:under(now - minutes_to_complain))
  for motorist in motorists {
    :stranded(leg, since) = motorist.progress else continue
    if now - since < minutes_to_complain and not @rows.has((since, leg.stretch.name)) {
      vouchers = voice.dossier(leg.stretch).vouchers(since)
      @rows.insert((since, leg.stretch.name), Splash { vouchers })
    }
  }
}
