// The commands of a player who has signed in.
import random
import ./atlas { Place }
import ./county
import ./drivers
import ./driving
import ./jobs
import ./lessons
import ./refusal { refuse }
import ./reporting
import ./speech
import ./state { State }
import ./towing
import ./views
import ./voice { Voice }

// A query only reads the world.
pub type Query =
  | help
  | look
  | map
  | scores
  | stranded
  | rewards
  | route(Place)
  | why(from: Place?, to: Place)

// An action changes it.
pub type Action =
  | drive(Place)
  | go(Place?)
  | stop
  | ford(Place?)
  | continue_ahead
  | tow
  | job
  | report(to: Place, is_open: Bool)
  | retract(Place)

pub type Command = query(Query) | action(Action) | radio(is_on: Bool) | quit

const help = """
  look                 where you are, and what the ways out are really like
  map                  the roads that the voice believes in
  job                  load a parcel, which pays when you reach its address
  route PLACE          ask the voice for the way
  go [PLACE]           drive wherever the voice says, until you arrive or meet water
  stop                 stop obeying it at the next place
  drive PLACE          drive to a neighboring place
  ford [PLACE]         take the amphibious truck straight across the water (${driving.truck_hire})
  continue             at the water's edge, do as you're told
  report PLACE closed  tell the voice that the way from here to there is closed
  report PLACE open    or that it's open (it has no way to look)
  retract PLACE        withdraw your report on the way from here to there, and say nothing
  why [PLACE] PLACE    ask why the voice does or doesn't believe in a road
  stranded             list the motorists who are in the lake
  tow                  pull out one who's near you (pays ${towing.fee})
  rewards              list the flooded or reopened roads that the county has a reward on
  scores               list the richest drivers
  radio on|off         hear the valley's news, or not
  quit                 leave (your van stays where it is)
  Report or travel a road with a reward. Once the voice has it right, each driver whose latest
    evidence there is true, and from since the change, gets their trust in dollars, divided by
    the number who share. Evidence lasts six hours.
  A place's first letter is enough, as in `why c p`.
  """

pub fn parse(words: [Text]) -> Command {
  match words {
    ["help" | "?"] => :query(:help)
    ["look" | "l"] => :query(:look)
    ["route", place] => :query(:route(parse_place(place)))
    ["go"] => :action(:go(none))
    ["go", place] => :action(:go(parse_place(place)))
    ["stop"] => :action(:stop)
    ["ford"] => :action(:ford(none))
    ["ford", place] => :action(:ford(parse_place(place)))
    ["continue"] | ["continue", "into", "the", "lake"] => :action(:continue_ahead)
    ["drive", place] => :action(:drive(parse_place(place)))
    ["report", place, "open"] => :action(:report(parse_place(place), true))
    ["report", place, "closed"] => :action(:report(parse_place(place), false))
    ["retract", place] => :action(:retract(parse_place(place)))
    ["why", to] => :query(:why(none, parse_place(to)))
    ["why", from, to] => :query(:why(parse_place(from), parse_place(to)))
    ["stranded"] => :query(:stranded)
    ["rewards"] => :query(:rewards)
    ["tow"] => :action(:tow)
    ["map" | "m"] => :query(:map)
    ["job"] => :action(:job)
    ["scores"] => :query(:scores)
    ["radio", "on"] => :radio(true)
    ["radio", "off"] => :radio(false)
    ["quit"] => :quit
    else => fail refuse(usage(words.first() else ""))
  }
}

fn usage(verb: Str) -> Text {
  lines = help.lines().filter(line => line.starts_with("{verb} "))
  if lines.is_empty() {
    return "I don't understand that. Type `help` for the commands."
  }

  lines.join("\n")
}

fn parse_place(word: Str) -> Place {
  atlas.find_place(word)
    else fail refuse("There's no such place. Try {Place.all.map(place => place.name).join(", ")}.")
}

pub fn answer(state: State, name: Str, query: Query) -> Text {
  claim if query is :route(to) and state.drivers.row(name) is some(driver) {
    succeeds
      and result == speech.directions(state.voice, driver.place, to, state.now)
      and speech.are_right_directions(result, state.voice, driver.place, to, state.now)
  }

  claim if query is :why(from, to) and state.drivers.row(name) is some(driver) {
    if atlas.leg_between(from else driver.place, to) is some(leg) {
      succeeds and result == speech.why(state.voice, leg.stretch, state.now)
    } else {
      fails
    }
  }

  match query {
    :help => help
    :look => views.look(state, name)
    :stranded => towing.list_stranded(state)
    :rewards => county.list_rewards(state)
    :map => views.map(state, name)
    :scores => views.scores(state)
    :route(to) => speech.directions(state.voice, state.driver(name).place, to, state.now)
    :why(from, to) => why(state, from else state.driver(name).place, to)
  }
}

fn why(state: State, from: Place, to: Place) -> Text {
  leg = atlas.leg_between(from, to) else fail refuse(
    "Name the two ends of one road. No single stretch joins {from.title} to {to.title}."
  )
  speech.why(state.voice, leg.stretch, state.now)
}

// Whether the voice went from `before` to `after` by just what this action shows it.
spec fn explains(action: Action, name: Text, before: State, after: Voice) -> Bool {
  place = before.drivers.row(name)?.place else return false
  match action {
    :report(to, is_open) => atlas.leg_between(place, to) is some(leg)
      and lessons.explain([:report(name, leg.stretch, is_open)], before.voice, after, before.now)
    :retract(to) => atlas.leg_between(place, to) is some(leg)
      and lessons.explain([:retraction(name, leg.stretch)], before.voice, after, before.now)
    :tow => towing.next_in_line(before.motorists, place) is some(motorist)
      and lessons.explain(
        lessons.of_rescue(motorist, before.splashes, before.now),
        before.voice,
        after,
        before.now,
      )
    else => identical(after, before.voice)
  }
}

pub fn perform(edit state: State, name: Str, action: Action, seed: Int) -> Text {
  // The voice only hears the player's report or retraction, or a towed motorist's complaint.
  claim if succeeds { explains(action, name, old state, state.voice) }

  // It touches nobody else's van or cash, and only a tow or the truck moves the player's own.
  claim if succeeds {
    state.drivers.differs_only_at(old state.drivers, name)
      or identical(state.drivers, old state.drivers)
  }

  claim if succeeds {
    (old state).drivers.row(name) is some(was)
      and state.drivers.row(name) is some(driver)
      and driver.place == was.place
      and (driver.parcel == was.parcel or (action is :job and was.parcel is none))
      and driver.cash == match action {
        :tow => was.cash + 25
        :ford(_) => max(was.cash - 15, 0)
        else => was.cash
      }
  }

  // Nor does a tow cost the player their place or their journey, unless they type `stop`.
  claim if succeeds {
    (was, driver) = ((old state).drivers.row(name), state.drivers.row(name))
    drivers.tow_leaves_van_alone(was, driver)
      or (action is :stop and drivers.has_only_stopped(was, driver))
  }

  // A journey is the one that the player asked for.
  claim if succeeds {
    match action {
      :drive(to) => driving.drive(to: to) called
      :go(to) => driving.go(place: to) called
      :ford(to) => driving.ford(place: to) called
      :continue_ahead => driving.continue_ahead called
      else => true
    }
  }

  var rng = random.new(seed)
  match action {
    :drive(to) => driving.drive(edit state, name, to)
    :go(to) => driving.go(edit state, name, to)
    :stop => driving.stop(edit state, name)
    :ford(to) => driving.ford(edit state, name, to)
    :continue_ahead => driving.continue_ahead(edit state, name)
    :job => jobs.take_job(edit state, name, edit rng)
    :tow => towing.tow(edit state, name)
    :report(to, is_open) => reporting.report(edit state, name, to, is_open)
    :retract(to) => reporting.retract(edit state, name, to)
  }
}
