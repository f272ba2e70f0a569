// Who shares a reward, and what each of them gets.
import ./atlas { Stretch }
import ./evidence { Minute, report_lifetime }
import ./voice { Voice }

pub data Share { name: Text, dollars: Size }

// Divides the reward that was posted on a stretch, which is really dry or really isn't.
pub fn divide(
  voice: Voice,
  stretch: Stretch,
  is_dry: Bool,
  posted: Minute,
  now: Minute,
) -> List<Share> {
  // The voice only forgets on the hour, so a report that's on file may be too old.
  names = voice.dossier(stretch).reports.filter_map((witness, report) => {
    :driver(name) = witness else return none
    is_timely = report.at >= posted and now - report.at < report_lifetime
    if is_timely and report.finding.is_open == is_dry { some(copy name) } else { none }
  })

  names.map(name => Share { name, dollars: voice.record(name).trust() / names.size })
}
