// The commands of a player who has signed in.
import ./atlas { Place }
import ./driving
import ./refusal { refuse }
import ./state { State }
import ./views

// A query only reads the world.
pub type Query = help | look

// An action changes it.
pub type Action = drive(Place)

pub type Command = query(Query) | action(Action) | radio(is_on: Bool) | quit

const help = """
  look                 where you are, and what the ways out are really like
  drive PLACE          drive to a neighboring place
  radio on|off         hear the valley's news, or not
  quit                 leave (your van stays where it is)
  """

pub fn parse(words: [Text]) -> Command {
  match words {
    ["help" | "?"] => :query(:help)
    ["look" | "l"] => :query(:look)
    ["drive", place] => :action(:drive(parse_place(place)))
    ["radio", "on"] => :radio(true)
    ["radio", "off"] => :radio(false)
    ["quit"] => :quit
    else => fail refuse("I don't understand that. Type `help` for the commands.")
  }
}

fn parse_place(word: Str) -> Place {
  atlas.find_place(word)
    else fail refuse("There's no such place. Try {Place.all.map(place => place.name).join(", ")}.")
}

pub fn answer(state: State, name: Str, query: Query) -> Text {
  match query {
    :help => help
    :look => views.look(state, name)
  }
}

pub fn perform(edit state: State, name: Str, action: Action) -> Text {
  match action {
    :drive(to) => driving.drive(edit state, name, to)
  }
}
