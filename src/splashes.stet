// On whose word each motorist went into the lake. It's kept apart from the voice, which mustn't
// know of a splash until the motorist complains.
import server/store
import ./atlas { Stretch }
import ./evidence { Minute }
import ./motorists { minutes_to_complain, Motorist }
import ./voice { Voice }

data Splash { vouchers: Set<Text> }

// Motorists who go in on one stretch in the same minute share a row.
pub type Splashes {
  rows: store.Table<(Int, Text), Splash> = store.Table(),  // by minute, and then the stretch's name
}

pub Splashes is store.Tables

pub fn Splashes.new() -> Splashes { Splashes {} }

// The drivers who were vouching for the stretch at a splash, or none if it isn't noted.
pub fn Splashes.vouchers(self, stretch: Stretch, splash: Minute) -> Set<Text>? {
  (try @rows.get((splash, stretch.name))).vouchers
}

// Whether the splash of each motorist who has yet to complain is noted.
pub spec fn Splashes.cover(self, motorists: [Motorist], now: Minute) -> Bool {
  every motorist in motorists {
    if motorist.progress is :stranded(leg, since) and now < since + 20 {
      @vouchers(leg.stretch, since) is not none
    }
  }
}

// Whether each note whose complaint may still come is as it was, and each new one names just the
// drivers who were vouching.
pub spec fn Splashes.follow_from(self, before: Splashes, voice: Voice, now: Minute) -> Bool {
  every stretch: Stretch, splash: Minute {
    if before.vouchers(stretch, splash) is not none {
      now >= splash + 20 or identical(@vouchers(stretch, splash), before.vouchers(stretch, splash))
    } else if @vouchers(stretch, splash) is some(names) {
      every name: Text {
        names.has(name) == voice.dossier(stretch).was_vouching(name, splash)
      }
    }
  }
}

// Notes each new splash, and forgets those whose complaints have been made. This has to run before
// any driver can show more.
pub fn Splashes.catch_up(edit self, motorists: [Motorist], voice: Voice, now: Minute) {
  claim @cover(motorists, now)
  claim @follow_from(old self, voice, now)

  _ = @rows.remove_range(:under(now - minutes_to_complain))
  for motorist in motorists {
    invariant @follow_from(old self, voice, now)

    :stranded(leg, since) = motorist.progress else continue
    if now - since < minutes_to_complain and not @rows.has((since, leg.stretch.name)) {
      vouchers = voice.dossier(leg.stretch).vouchers(since)
      @rows.insert((since, leg.stretch.name), Splash { vouchers })
    }
  }
}
