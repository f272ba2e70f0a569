// Who shares a reward, and what each of them gets.
import ./atlas { Stretch }
import ./evidence { Dossier, Minute, Report, evidence_lifetime, Witness }
import ./voice { Voice }

pub data Share { name: Text, dollars: Size }

// A reward as it's settled. `is_dry` is the real state of its road.
pub data Settlement { stretch: Stretch, is_dry: Bool, posted: Minute, now: Minute }

spec fn Settlement.honors(self, witness: Witness, report: Report) -> Bool {
  witness is :driver(_)
    and report.finding.is_open == @is_dry
    and @posted <= report.at
    and @now < report.at + 360
}

// What this driver gets, or none if they don't share.
pub spec fn Settlement.share_of(self, name: Text, voice: Voice) -> Int? {
  reports = voice.dossier(@stretch).reports
  if not @honors(:driver(name), try reports.get(:driver(name))) { return none }
  voice.record(name).trust() / reports.entry_list().count(entry => @honors(entry.key, entry.value))
}

fn Settlement.sharers(self, dossier: Dossier) -> List<Text> {
  claim result.all_distinct(name => name)
  claim result.size == dossier.reports.entry_list().count(entry => @honors(entry.key, entry.value))
  claim every name: Text {
    result.has(name)
      == (dossier.reports.get(:driver(name)) is some(report) and @honors(:driver(name), report))
  }

  var names = List<Text>()
  for witness, report in dossier.reports {
    invariant every name: Text {
      names.has(name)
        == (not _rest.has(:driver(name))
          and dossier.reports.get(:driver(name)) is some(held)
          and @honors(:driver(name), held))
    }

    // The voice only forgets on the hour, so a report that's on file may be too old.
    is_timely = report.at >= @posted and @now - report.at < evidence_lifetime
    if witness is :driver(name) and is_timely and report.finding.is_open == @is_dry {
      names.push(name)
    }
  }

  names
}

pub fn Settlement.divide(self, voice: Voice) -> List<Share> {
  claim result.all_distinct(share => share.name)
  claim every share in result { @share_of(share.name, voice) == share.dollars }
  claim every name: Text {
    @share_of(name, voice) is none or result.any(share => share.name == name)
  }

  // However many drivers report a change, it costs the county $100 at most.
  claim result.sum(share => share.dollars) <= 100

  names = @sharers(voice.dossier(@stretch))
  due = names.map(name => Share { name, dollars: voice.record(name).trust() / names.size })
  proof adds_up(due, 100 / max(names.size, 1))
  due
}

proof fn adds_up(due: [Share], largest: Int) {
  require every share in due { share.dollars <= largest }
  claim due.sum(share => share.dollars) <= due.size * largest

  if not due.is_empty() { adds_up(due[..due.size - 1], largest) }
}
