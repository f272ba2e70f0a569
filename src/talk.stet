// Handles one connection. A command gets its reply only once what it did is on disk.
import codec
import error
import net
import server/auth_throttle
import server/listener
import server/rate
import server/rules
import ./accounts { Accounts, Name }
import ./commands
import ./refusal { Refusal, refuse }
import ./state { database, State }
import ./views

const max_line_size = 256

// Each name is a witness, so one address mustn't be able to make a mob of them.
const sign_ups = rate.Rate { name: "sign-ups", n: 20, per: 1h }

pub const options: listener.Options = listener.Options {
  idle_timeout: 5m,
  shutdown_timeout: 4s,

  // A client that sends without reading has up to 64 KB held in each direction.
  memory_per_connection: 160 << 10,
}

const how_to_sign_in = "Type `new NAME` to start, or `login NAME KEY` to come back."

const greeting = """
  CONTINUE INTO THE LAKE
  The valley was flooded for a reservoir years ago. Nobody told the navigation voice.
  {how_to_sign_in}
  """

pub fn handle_connection(edit connection: listener.Connection) {
  // A connection only acts under a name whose key it has shown, or that it has just signed up for.
  claim before commands.perform(_, name, _, _) {
    (any Accounts.accepts(_, shown, _) returned true { shown == name })
      or any open_account(_, _) returned opened { opened == name }
  }

  connection.send("{greeting}\n")
  name = sign_in(edit connection) else return
  connection.idle_timeout = 1h  // A player may just be watching.
  seen = database.state().news.latest
  connection.send(
    "{views.look(database.state(), name)}\nTry `job` and then `go`. Type `help` for the other commands.\n"
  )
  play(edit connection, name, seen)
}

fn play(edit connection: listener.Connection, name: Str, first_seen: Int) {
  var seen = first_seen, has_radio = true
  loop {
    seen = send_news(edit connection, name, seen, has_radio)
    news = database.watch(state => state.news.latest != seen) catch _ {
      fail listener.EndReason.aborted
    }

    connection.mark_idle()  // A shutdown doesn't wait for a connection that is between commands.
    line = connection.read_line_or(max_line_size, news.key, () => news.is_due()) else continue
    words = words_of(line)
    if words.is_empty() { continue }

    reply = {
      match commands.parse(words) {
        :query(query) => commands.answer(database.state(), name, query)
        :action(action) => {
          seed = Random.below(1 << 53)
          change(state => commands.perform(edit state, name, action, seed))
        }
        :radio(is_on) => {
          has_radio = is_on
          if is_on { "The radio is on." } else { "The radio is off." }
        }
        :quit => break
      }
    } catch refusal {
      refusal.reason
    }

    connection.send("{reply}\n")
  }

  connection.send("Goodbye.\n")
}

// Sends what has happened since the item numbered `seen`, and returns the latest number.
fn send_news(edit connection: listener.Connection, name: Str, seen: Int, has_radio: Bool) -> Int {
  state = database.state()
  items = state.news.since(seen, name, has_radio)
  latest = state.news.latest
  for item in items { connection.send("{item}\n") }
  latest
}

// Commands aren't case-sensitive, and nor are names.
fn words_of(line: [u8]) -> List<Text> {
  line.utf8_lossy().lower_ascii().words().map(word => copy word)
}

// Returns none if the connection should be closed.
fn sign_in(edit connection: listener.Connection) -> Name? {
  loop {
    connection.mark_idle()
    match words_of(connection.read_line(max_line_size)) {
      [] => {}
      ["new", word] => if sign_up(edit connection, word) is some(name) { return name }
      ["login", word, key] => return log_in(edit connection, word, key)
      ["new", ..] | ["login", ..] | ["help"] => connection.send("{how_to_sign_in}\n")

      // The client may be speaking another protocol, so its later lines mustn't run as commands.
      else => {
        connection.send("You have to sign in first. Goodbye.\n")
        return none
      }
    }
  }
}

fn sign_up(edit connection: listener.Connection, word: Str) -> Name? {
  // Nothing is saved until a key has left for the player.
  claim before change(_) {
    (any listener.Connection.send(_, sent) returned _ { sent.starts_with("  login ") })
      and after listener.Connection.send(_, _) returned _ { listener.Connection.flush returned _ }
  }

  name = open_account(edit connection, word) catch Refusal(refusal) {
    connection.send("{refusal.reason}\n")
    return none
  }

  connection.send("Welcome, {name}.\n")
  name
}

fn open_account(edit connection: listener.Connection, word: Str) -> Name {
  // The key that's saved is the one that the player was sent.
  claim if succeeds {
    any listener.Connection.send(_, sent) returned _ {
      any State.sign_up(_, name, key) returned _ {
        name == result and sent == "  login " + name + " " + key + "\n"
      }
    }
  }

  name = Name.of(word) else fail refuse("A name is 2 to 16 letters or digits.")
  if not rate.spend(sign_ups, "{connection.source()}", 1) {
    fail refuse("Too many sign-ups from your address. Try again later.")
  }

  database.state().accounts.check_available(name)

  // The key goes first, since the name may be saved even if this task never hears so.
  key = codec.hex(Random.bytes(16))
  connection.send("Signing you up. Keep this line, which lets you back in:\n")
  connection.send("  login {name} {key}\n")
  connection.flush()
  change(state => state.sign_up(name, key))
  name
}

fn log_in(edit connection: listener.Connection, word: Str, key: Str) -> Name? {
  // A real key is too long to guess, so it's exempt, or a neighbor's guesses could lock it out.
  source = auth_throttle.from_conn(connection.socket).unless_long_token_text(key)
  outcome = auth_throttle.attempt(source, () => {
    name = try Name.of(word)
    if database.state().accounts.accepts(name, key) { some(name) } else { none }
  })

  match outcome {
    :valid(name) => {
      connection.send("Welcome back, {name}.\n")
      return name
    }
    :invalid => connection.send("That name and key don't match. Goodbye.\n")
    :try_later => connection.send("Too many wrong keys from your address. Try again later.\n")
  }

  none
}

// Runs `apply` on a draft of the world, and waits until its edits are on disk.
fn change<T: Copy + Owned>(apply: pure fn(edit State) -> T fails Refusal uses nothing) -> T {
  database.change(rules.no_caller(), (state, _) => apply(edit state)) catch error.Error(e) {
    Log.line("can't save a change: {e}")
    if e.had_no_effect() {
      fail refuse("The server can't save right now, so nothing happened. Try again later.")
    }

    fail refuse("The server had trouble saving, so that may or may not have happened.")
  }
}

// The listener calls this whenever a connection ends, unless handle_connection returned normally.
pub fn send_goodbye(socket: net.Conn, reason: listener.EndReason) {
  match reason {
    :full => _ = Net.write(socket, "The valley is full. Try again later.\n")
    :draining => _ = Net.write(socket, "The server is stopping. Goodbye.\n")
    :idle => _ = Net.write(socket, "You've been quiet for too long. Goodbye.\n")
    :too_long => _ = Net.write(socket, "That line is too long. Goodbye.\n")
    :stopped(_) | :closed | :aborted => {}
  }
}
