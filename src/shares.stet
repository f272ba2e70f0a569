// Who shares a reward, and what each of them gets.
import ./atlas { Stretch }
import ./evidence { Dossier, Entry, evidence_lifetime, Minute, Witness }
import ./voice { Voice }

pub data Share { name: Text, dollars: Size }

// A reward as it's settled. `is_dry` is the real state of its road.
pub data Settlement { stretch: Stretch, is_dry: Bool, posted: Minute, now: Minute }

spec fn Settlement.honors(self, witness: Witness, entry: Entry) -> Bool {
  witness is :driver(_)
    and entry.finding.is_open == @is_dry
    and @posted <= entry.at
    and @now < entry.at + 360
}

// What this driver gets, or none if they don't share.
pub spec fn Settlement.share_of(self, name: Text, voice: Voice) -> Int? {
  entries = voice.dossier(@stretch).entries
  if not @honors(:driver(name), try entries.get(:driver(name))) { return none }
  voice.record(name).trust() / entries.entry_list().count(pair => @honors(pair.key, pair.value))
}

fn Settlement.sharers(self, dossier: Dossier) -> List<Text> {
  claim result.all_distinct(name => name)
  claim result.size == dossier.entries.entry_list().count(pair => @honors(pair.key, pair.value))
  claim every name: Text {
    result.has(name)
      == (dossier.entries.get(:driver(name)) is some(entry) and @honors(:driver(name), entry))
  }

  var names = List<Text>()
  for witness, entry in dossier.entries {
    invariant every name: Text {
      names.has(name)
        == (not _rest.has(:driver(name))
          and dossier.entries.get(:driver(name)) is some(held)
          and @honors(:driver(name), held))
    }

    // The voice only forgets on the hour, so evidence that's on file may be too old.
    is_timely = entry.at >= @posted and @now - entry.at < evidence_lifetime
    if witness is :driver(name) and is_timely and entry.finding.is_open == @is_dry {
      names.push(name)
    }
  }

  names
}

pub fn Settlement.divide(self, voice: Voice) -> List<Share> {
  claim result.all_distinct(share => share.name)
  claim every share in result { @share_of(share.name, voice) == share.dollars }
  claim every name: Text {
    @share_of(name, voice) is none or result.any(share => share.name == name)
  }

  // However many drivers report a change, it costs the county $100 at most.
  claim result.sum(share => share.dollars) <= 100

  names = @sharers(voice.dossier(@stretch))
  due = names.map(name => Share { name, dollars: voice.record(name).trust() / names.size })
  proof adds_up(due, 100 / max(names.size, 1))
  due
}

proof fn adds_up(due: [Share], largest: Int) {
  require every share in due { share.dollars <= largest }
  claim due.sum(share => share.dollars) <= due.size * largest

  if not due.is_empty() { adds_up(due[..due.size - 1], largest) }
}
