// Evidence, the witnesses who give it, and how much it weighs. Evidence is a report, a journey or a
// sinking, and a report is just what a driver's `report` command makes.
import server/store
import ./atlas { Km }

// Game time, counted from when the world began.
pub type Minute = Size

// Evidence loses weight steadily, and is worth nothing once it's this old.
pub const evidence_lifetime = 360

// Roads do change, so a journey only checks evidence that's newer than this, and a complaint only
// bears out such evidence.
const minutes_checkable = 60

// A splash is blamed on evidence of an open road that was newer than this at the time.
const minutes_blamable = 60

// After a verdict on a driver, nothing checks them on that stretch for this long.
const minutes_between_checks = 60

// A report of closed is a warning, unless the driver's last warning there is more recent than this.
const minutes_between_warnings = 60

// The motorists all go where they're sent, so they aren't independent, and count as one witness.
pub type Witness = driver(Text) | motorists

// What a witness has shown the voice about a stretch. It can't tell what kind of vehicle made a
// journey. A retracted report says neither open nor closed.
pub table Finding | is_open: Bool? | is_journey: Bool {
  said_open       | true           | false
  said_closed     | false          | false
  got_through     | true           | true
  sank            | false          | true
  retracted       | none           | false
}

// What's on file for one witness on one stretch. New evidence replaces the first two fields, and
// the other two outlast it.
pub data Entry {
  finding: Finding,           // their latest evidence, or that they've retracted it
  at: Minute,                 // when they gave that evidence
  checked_at: Minute?,        // their last verdict here
  warned_at: Minute? = none,  // their last warning here
}

// ## Records

pub type Trust = Int where 5 <= it <= 100

const remembered_checks = 10

// Whether each of a driver's latest checks bore them out, oldest first.
pub type Record { checks: List<Bool> = [] } where checks.size <= remembered_checks

pub Record is store.Row

pub fn Record.new() -> Record {
  claim result.checks.is_empty()

  Record {}
}

pub fn Record.borne_out(self) -> Size { @checks.count(was_right => was_right) }

pub fn Record.contradicted(self) -> Size { @checks.count(was_right => not was_right) }

// Even a known liar counts for a little, so that there's a way back.
pub fn Record.trust(self) -> Trust {
  claim result == max(50 + @checks.sum(was_right => if was_right { 5 } else { -15 }), 5)

  max(50 + 5 * @borne_out() - 15 * @contradicted(), 5)
}

pub spec fn Record.history(self) -> [Bool] { @checks }

// The last ten checks, once this one is among them.
pub spec fn with_latest(checks: [Bool], was_right: Bool) -> [Bool] {
  (if checks.size < 10 { checks } else { checks[1..] }) + [was_right]
}

pub fn Record.with_check(self, was_right: Bool) -> Record {
  claim result.checks == with_latest(@checks, was_right)

  // Being right never costs trust, and being wrong never earns it, whichever check drops off.
  claim if was_right { result.trust() >= @trust() } else { result.trust() <= @trust() }

  Record { checks: (copy @checks.last_items(remembered_checks - 1)) + [was_right] }
}

// ## Weights

pub fn weight(trust: Trust, at: Minute, now: Minute) -> Int {
  claim 0 <= result <= trust
  claim if at == now { result == trust }
  claim if at > now or now - at >= 360 { result == 0 }

  // In between, it falls in a straight line over six hours, rounded down.
  claim if at <= now < at + 360 {
    360 * result <= trust * (at + 360 - now) < 360 * (result + 1)
  }

  age = now - at
  if 0 <= age < evidence_lifetime {
    trust * (evidence_lifetime - age) / evidence_lifetime
  } else {
    0
  }
}

// Older evidence never outweighs newer evidence from a witness whose record is as good.
pub proof fn age_and_record_count(
  low: Trust,
  high: Trust,
  older: Minute,
  newer: Minute,
  now: Minute,
) {
  require low <= high, older <= newer <= now
  claim weight(low, older, now) <= weight(high, newer, now)
}

// ## The evidence on one stretch

// Each witness has one entry, which is why repeating a report or a journey adds nothing.
pub type Dossier { pub readonly entries: Map<Witness, Entry> = Map() }

pub Dossier is store.Row { entries as "reports" }

pub fn Dossier.new() -> Dossier { Dossier {} }

pub spec fn Dossier.story_of(self, witness: Witness) -> (Finding, Minute)? {
  entry = try @entries.get(witness)
  (entry.finding, entry.at)
}

pub spec fn Dossier.last_check_of(self, witness: Witness) -> Minute? {
  (try @entries.get(witness)).checked_at
}

pub spec fn Dossier.last_warning_of(self, witness: Witness) -> Minute? {
  (try @entries.get(witness)).warned_at
}

// When a driver's last warning was, once they've reported the stretch closed at `now`.
pub spec fn latest_warning(earlier: Minute?, now: Minute) -> Minute {
  if earlier is some(at) and now < at + 60 { at } else { now }
}

pub fn Dossier.file(edit self, witness: Witness, finding: Finding, at: Minute) {
  claim @entries.get(witness) is some(entry) and entry.finding == finding and entry.at == at
  claim @last_check_of(witness) == (old self).last_check_of(witness)
  claim if finding is :said_closed {
    @last_warning_of(witness) == latest_warning((old self).last_warning_of(witness), at)
  } else {
    @last_warning_of(witness) == (old self).last_warning_of(witness)
  }

  claim every other: Witness {
    other == witness or @entries.get(other) == (old @entries).get(other)
  }

  // Both times are kept, or repeating a report would get it checked again, or spared again.
  checked_at = @entries.get(witness)?.checked_at
  var warned_at = @entries.get(witness)?.warned_at
  has_just_warned = warned_at is some(last) and at - last < minutes_between_warnings
  if finding is :said_closed and not has_just_warned { warned_at = at }
  @entries[witness] = Entry { finding, at, checked_at, warned_at }
}

pub spec fn Dossier.can_retract(self, name: Text, now: Minute) -> Bool {
  @story_of(:driver(name)) is some((:said_open | :said_closed, at)) and now < at + 360
}

// Returns false if the driver has no report here to retract. The entry stays on file until it
// would have faded, or its driver could escape a complaint, or have two checks or two warnings
// in an hour.
pub fn Dossier.retract(edit self, name: Str, now: Minute) -> Bool {
  edit entry = @entries.get(:driver(name)) else return false
  if entry.finding is not :said_open | :said_closed { return false }
  if now - entry.at >= evidence_lifetime { return false }
  entry.finding = :retracted
  true
}

// Whether the motorist who gave this evidence set off, or went in, after the splash.
pub spec fn Entry.began_after(self, splash: Minute, km: Km) -> Bool {
  @at > splash + if @finding is :got_through { km } else { 0 }
}

// Files a motorist's sinking on a stretch of this length, unless the motorists' evidence is from
// one who set off or went in later. They cover a kilometer a minute.
pub fn Dossier.file_splash(edit self, splash: Minute, km: Km) {
  if @entries.get(:motorists) is some(held) {
    began = if held.finding is :got_through { held.at - km } else { held.at }
    if began > splash { return }
  }

  @file(:motorists, :sank, splash)
}

// Whether this evidence said open at a splash, and was under an hour old. In each minute the vans
// arrive before the motorists move, and what drivers type comes afterward.
fn Entry.vouches_at(self, splash: Minute) -> Bool {
  came_first = @at < splash or (@at == splash and @finding.is_journey)
  @finding.is_open == true and came_first and splash - @at < minutes_blamable
}

pub spec fn Dossier.was_vouching(self, name: Text, splash: Minute) -> Bool {
  match @story_of(:driver(name)) {
    some((:said_open, at)) => splash - 60 < at < splash
    some((:got_through, at)) => splash - 60 < at <= splash
    else => false
  }
}

// The drivers on whose word a motorist went in at `splash`, going by the evidence on file.
pub fn Dossier.vouchers(self, splash: Minute) -> Set<Text> {
  claim every name: Text { result.has(name) == @was_vouching(name, splash) }

  var names = Set<Text>()
  for witness, entry in @entries {
    invariant every name: Text {
      names.has(name) == (not _rest.has(:driver(name)) and @was_vouching(name, splash))
    }

    if witness is :driver(name) and entry.vouches_at(splash) { names.add(name) }
  }

  names
}

// What the drivers' evidence is checked against.
pub type Outcome =
  | journey(traveler: Witness, got_through: Bool, km: Km)
  | complaint(vouchers: Set<Text>)

// Whether this says closed, and a van that gets through now had set off before the warning. The
// road may have flooded behind it.
fn Entry.is_spared(self, km: Km, now: Minute) -> Bool {
  @finding is :said_closed and @warned_at is some(at) and now - at < km
}

// Whether the outcome bears out this driver's evidence, or none if it doesn't check them.
fn Entry.judge(self, name: Str, outcome: Outcome, now: Minute) -> Bool? {
  if @checked_at is some(at) and now - at < minutes_between_checks { return none }
  is_recent = now - @at < minutes_checkable
  match outcome {
    :journey(:driver(traveler), _, _) if traveler == name => none
    :journey(_, true, km) if @is_spared(km, now) => none
    :journey(_, got_through, _) if is_recent => (try @finding.is_open) == got_through
    :complaint(vouchers) if vouchers.has(name) => false
    :complaint(_) if is_recent and @finding.is_open == false => true
    else => none
  }
}

// Whether an outcome now bears out this witness. Only a driver is checked, and only if they haven't
// been checked here within the hour.
pub spec fn Entry.verdict(self, witness: Witness, outcome: Outcome, now: Minute) -> Bool? {
  :driver(name) = witness else return none
  if @checked_at is some(at) and now < at + 60 { return none }
  match outcome {
    :journey(traveler, got_through, km) => {
      if witness == traveler or @finding is :retracted or now >= @at + 60 { return none }
      if got_through and @finding is :said_closed and @warned_at is some(at) and now < at + km {
        return none
      }

      @finding.is_open == got_through
    }
    :complaint(vouchers) => {
      if vouchers.has(name) { return false }
      if @finding is not :said_closed | :sank or now >= @at + 60 { return none }
      true
    }
  }
}

// A van or a motorist that arrives now set off `km` minutes ago. If that was before my warning, it
// never contradicts my "closed". Otherwise the warning makes no difference.
pub proof fn Entry.is_judged_fairly(self, name: Text, traveler: Witness, km: Km, now: Minute) {
  require @finding is :said_closed
  claim every got_through: Bool {
    journey = Outcome.journey(traveler, got_through, km)
    verdict = @verdict(:driver(name), journey, now)
    if @warned_at is some(at) and now - km < at {
      verdict != false
    } else {
      verdict == Entry { ..self, warned_at: none }.verdict(:driver(name), journey, now)
    }
  }
}

pub spec fn Dossier.verdict_on(self, witness: Witness, outcome: Outcome, now: Minute) -> Bool? {
  (try @entries.get(witness)).verdict(witness, outcome, now)
}

// Whether these are just the verdicts that the outcome calls for, once each.
pub spec fn Dossier.gives_verdicts(
  self,
  verdicts: [(Text, Bool)],
  outcome: Outcome,
  now: Minute,
) -> Bool {
  verdicts.all_distinct(verdict => verdict.0) and every name: Text, was_right: Bool {
    verdicts.has((name, was_right)) == (@verdict_on(:driver(name), outcome, now) == was_right)
  }
}

// Returns each driver whom the outcome checks, and whether they were borne out.
pub fn Dossier.check_against(edit self, outcome: Outcome, now: Minute) -> List<(Text, Bool)> {
  // Checking adds no entry, and alters nobody's story, its date or their last warning.
  claim every witness: Witness { @story_of(witness) == (old self).story_of(witness) }
  claim every witness: Witness {
    @last_warning_of(witness) == (old self).last_warning_of(witness)
  }

  // Each driver who is due a check gets one, and nobody else does.
  claim (old self).gives_verdicts(result, outcome, now)
  claim every witness: Witness {
    if (old self).verdict_on(witness, outcome, now) is none {
      @last_check_of(witness) == (old self).last_check_of(witness)
    } else {
      @last_check_of(witness) == now
    }
  }

  var verdicts = List<(Text, Bool)>()
  for witness, edit entry in @entries {
    invariant verdicts.all_distinct(verdict => verdict.0)
    invariant every name: Text, was_right: Bool {
      verdicts.has((name, was_right))
        == (not _rest.has(:driver(name))
          and (old self).verdict_on(:driver(name), outcome, now) == was_right)
    }

    if witness is :driver(name) and entry.judge(name, outcome, now) is some(was_right) {
      entry.checked_at = now
      verdicts.push((name, was_right))
    }
  }

  verdicts
}

// This witness's entry, unless it's six hours old.
pub spec fn Dossier.unfaded(self, witness: Witness, now: Minute) -> Entry? {
  entry = try @entries.get(witness)
  if now < entry.at + 360 { entry } else { none }
}

pub spec fn Dossier.is_rest_of(self, earlier: Dossier, now: Minute) -> Bool {
  @entries.entry_list() == earlier.entries.entry_list().filter(pair => now < pair.value.at + 360)
}

pub fn Dossier.forget_faded(edit self, now: Minute) {
  claim every witness: Witness { @entries.get(witness) == (old self).unfaded(witness, now) }
  claim @is_rest_of(old self, now)

  @entries.retain((_, entry) => now - entry.at < evidence_lifetime)
}
