// The commands of a player who has signed in.
import ./refusal { refuse }
import ./state { State }
import ./views

// A query only reads the world.
pub type Query = help | look

pub type Command = query(Query) | quit

const help = """
  look                 where you are, and what the ways out are really like
  quit                 leave (your van stays where it is)
  """

pub fn parse(words: [Text]) -> Command {
  match words {
    ["help" | "?"] => :query(:help)
    ["look" | "l"] => :query(:look)
    ["quit"] => :quit
    else => fail refuse("I don't understand that. Type `help` for the commands.")
  }
}

pub fn answer(state: State, name: Str, query: Query) -> Text {
  match query {
    :help => help
    :look => views.look(state, name)
  }
}
