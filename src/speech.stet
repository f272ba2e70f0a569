// What the voice says. Like the voice itself, this is never given the terrain.
import ./atlas { Leg, Place, Stretch }
import ./evidence { Finding, Minute }
import ./routes
import ./voice { Testimony, Voice }

// The rest are summed up on one line.
const witnesses_listed = 12

table deed(finding: Finding) -> Str? {
  :said_open   => "reported it open"
  :said_closed => "reported it closed"
  :got_through => "drove it"
  :sank        => "sank on it"
  :retracted   => none
}

fn signed(weight: Int) -> Text {
  (if weight > 0 { "+{weight}" } else { "{weight}" }).pad_start(5)
}

pub fn record_of(voice: Voice, name: Str) -> Text {
  record = voice.record(name)
  "trust {record.trust()}: {record.borne_out()} borne out, {record.contradicted()} contradicted"
}

fn testimony_line(voice: Voice, testimony: Testimony, now: Minute) -> Text {
  did = deed(testimony.entry.finding) else panic("a retracted report weighs 0, so it isn't listed")
  what = "{did} {now - testimony.entry.at} min ago"
  match testimony.witness {
    :driver(name) => "{signed(testimony.weight)}  {name} {what} ({record_of(voice, name)})"
    :motorists => "{signed(testimony.weight)}  the motorists {what} (one witness, trust {voice.trust(:motorists)})"
  }
}

pub fn why(voice: Voice, stretch: Stretch, now: Minute) -> Text {
  case = voice.case_for(stretch, now)
  belief = if case.is_convincing() { "There is a road" } else { "There is no road" }
  var lines: List<Text> = ["VOICE: {belief} between {stretch.a.title} and {stretch.b.title}."]

  // Evidence that has faded weighs 0, and so does a retracted report, so this leaves both out.
  heard = case.testimony.filter(one => one.weight != 0).sorted_by(one => -one.weight.abs())
  for one in heard.first_items(witnesses_listed) { lines.push(testimony_line(voice, one, now)) }
  if heard.size > witnesses_listed {
    rest = heard[witnesses_listed..]
    lines.push("{signed(rest.sum(one => one.weight))}  {rest.size} more, taken together")
  }

  lines.push(match stretch.survey_name {
    some(road) => "{signed(case.survey)}  my survey of 1961 shows {road}"
    none => "{signed(case.survey)}  my survey of 1961 shows nothing there"
  })

  total = case.survey + case.testimony.sum(one => one.weight)
  lines.push("{signed(total)}  in all, and I believe in anything above 0")
  lines.join("\n")
}

pub fn acknowledge(voice: Voice, stretch: Stretch, is_open: Bool, now: Minute) -> Text {
  believes = voice.believes(stretch, now)
  opinion = if believes { "open" } else { "closed" }
  if believes == is_open {
    return "VOICE: Thank you. I have {stretch.label()} as {opinion}."
  }

  "VOICE: Noted, but I still have {stretch.label()} as {opinion}. You may ask why."
}

pub fn acknowledge_retraction(voice: Voice, stretch: Stretch, now: Minute) -> Text {
  opinion = if voice.believes(stretch, now) { "open" } else { "closed" }
  "VOICE: Withdrawn. I have {stretch.label()} as {opinion}."
}

pub fn verdict(voice: Voice, name: Str, stretch: Stretch, was_right: Bool) -> Text {
  fate = if was_right { "was borne out" } else { "was contradicted" }
  trust = voice.record(name).trust()
  "VOICE: Your evidence on {stretch.label()} {fate}. My trust in you is {trust}."
}

pub fn change_of_mind(stretch: Stretch, believes: Bool) -> Text {
  ends = "between {stretch.a.title} and {stretch.b.title}"
  if believes {
    "VOICE: Good news. There is a road {ends}."
  } else {
    "VOICE: There is no longer a road {ends}."
  }
}

pub fn instruction(leg: Leg) -> Text {
  road = leg.stretch.survey_name else "the unnamed road"
  "VOICE: Continue on {road} for {leg.stretch.km} km, to {leg.to().title}."
}

pub const destination_reached = "VOICE: You have reached your destination."

pub const guidance_ended = "VOICE: Guidance has ended."

pub fn no_route(to: Place) -> Text { "VOICE: I know of no way to {to.title} from here." }

// Whether the text names each stop of these legs in order, and then their length.
spec fn spells_out(text: [u8], from: Place, legs: [Leg]) -> Bool {
  stops = [from.name] + legs.map(leg => leg.to().name)
  text == "VOICE: " + stops.join(" > ") + ", " + signed_decimal(routes.length(legs)) + " km."
}

// Whether the text gives a shortest believed route, or says that there's none when there's none.
pub spec fn are_right_directions(
  text: [u8],
  voice: Voice,
  from: Place,
  to: Place,
  now: Minute,
) -> Bool {
  if voice.has_no_route(from, to, now) {
    return text == "VOICE: I know of no way to " + to.title + " from here."
  }

  any legs: List<Leg> {
    voice.is_shortest_route(legs, from, to, now) and spells_out(text, from, legs)
  }
}

pub fn directions(voice: Voice, from: Place, to: Place, now: Minute) -> Text {
  claim are_right_directions(result, voice, from, to, now)

  route = voice.route(from, to, now) else return no_route(to)
  stops = [from.name] + route.legs.map(leg => leg.to().name)
  "VOICE: {stops.join(" > ")}, {route.km} km."
}
