// These tests run the real main on a simulated network, disk and clock. One that says "whatever
// fails" runs many times, with a crash, a power loss or a bad disk at each step in turn.
import fake_net
import tasks
import server/scenarios { becomes_true, power_loss, set_disk_fault, start, wait, write_bytes }

with scenarios

// ## Helpers that several sections use

fn with_server(scenario: fn()) {
  scenarios.run(main, settings: ["--listen", "127.0.0.1:8090"], scenario)
}

// A simulation can take a real minute to get over a fault. No minute of this game ends meanwhile.
const slow_minute = 3m

fn with_slow_server(scenario: fn()) {
  scenarios.run(main, settings: ["--listen", "127.0.0.1:8090", "--minute", "3m"], scenario)
}

// Sends a line on the named connection, which stays open, and returns what comes back.
fn send(connection: Str, line: Str) -> Text {
  write_bytes(connection, "{line}\n", 2s).bytes().utf8_lossy()
}

// Returns what has arrived on the named connection.
fn receive(connection: Str) -> Text { write_bytes(connection, "", 200ms).bytes().utf8_lossy() }

fn login_line(reply: Str) -> Text? {
  some(copy (try reply.lines().first_where(line => line.starts_with("  login "))).trim())
}

// Signs up on a connection of the same name, and returns the line that logs in again.
fn sign_up(name: Str) -> Text {
  reply = send(name, "new {name}")
  expect reply.contains("Welcome, {name}.")
  login_line(reply) else panic("no key: {reply}")
}

fn cash_of(name: Str, connection: Str) -> Int {
  scores = send(connection, "scores")
  line =
    scores.lines().first_where(each => each.contains(". {name} ")) else panic("no score: {scores}")
  line.cut('$').1?.cut(' ').0.to_int() else panic("no cash: {line}")
}

// Sets off for a neighboring place, and returns once there's just a minute to go.
fn approach(name: Str, place: Str) {
  expect send(name, "drive {place}").contains("You set off")
  while not send(name, "look").contains("with 1 min to go") { wait(slow_minute) }
}

// Returns whether the action was saved, having checked that against its reply, and that a further
// power failure can't undo it.
fn was_saved(reply: Str, confirmation: Str, login: Str, cash_if_saved: Int) -> Bool {
  // If the connection broke before the reply, the change may still be on its way to the disk.
  if not reply.contains(confirmation) { wait(10s) }
  expect send("again", login).contains("Welcome back")
  cash = cash_of("ann", "again")
  expect cash == cash_if_saved or cash == 30
  expect if reply.contains(confirmation) { cash == cash_if_saved } else { true }
  expect if reply.contains("nothing happened") { cash == 30 } else { true }

  power_loss()
  start([])
  expect send("later", login).contains("Welcome back")
  expect cash_of("ann", "later") == cash
  cash == cash_if_saved
}

// ## Signing up

// Returns whether ann got a key and whether her name is taken, having checked both against the
// reply.
fn check_sign_up(first_reply: Str) -> (Bool, Bool) {
  wait(10s)
  reply = first_reply + receive("ann")  // A server that was paused answers late.
  is_taken = send("rival", "new ann").contains("That name is taken.")
  expect if reply.contains("Welcome, ann.") {
    is_taken and login_line(reply) is not none
  } else {
    true
  }

  login = login_line(reply) else return (false, is_taken)
  expect send("again", login).contains("Welcome back, ann.") == is_taken
  (true, is_taken)
}

test "before sign-in, an empty line is ignored, and help or half a command gets a hint" {
  with_server(() => {
    _ = receive("ann")
    expect send("ann", "") == ""
    for line in ["help", "new", "new two words", "login ann"] {
      reply = write_bytes("ann", "{line}\n", 2s)
      expect reply.bytes() == "Type `new NAME` to start, or `login NAME KEY` to come back.\n"
      expect not reply.is_closed()
    }

    expect send("ann", "NEW Ann").contains("\nWelcome, ann.\n")
  })
}

test "a stranger's first line closes the connection, and the lines after it aren't run" {
  with_server(() => {
    expect write_bytes("stranger", "EHLO there\nnew ann\n", 1s).is_closed()
    _ = sign_up("ann")
  })
}

test "a name has one spelling, and can't pass for anything else" {
  with_server(() => {
    _ = sign_up("ann")
    expect send("copycat", "new ANN").ends_with("That name is taken.\n")
    for name in ["a", "änn", "ann:", "abcdefghijklmnopq"] {
      expect send("copycat", "new {name}") == "A name is 2 to 16 letters or digits.\n"
    }
  })
}

test "one address can't sign up a mob of witnesses" {
  with_server(() => {
    for i in 0..20 { _ = sign_up("sock{i}") }
    expect send("late", "new sock20").contains("Too many sign-ups")
  })
}

test "when three players want one name at once, one gets it" {
  with_server(() => {
    replies = simulate(only: [], () => tasks.map_index(3, i => send("client-{i}", "new ann")))
    expect replies.count(reply => reply.contains("Welcome, ann.")) == 1
    expect replies.count(reply => reply.contains("That name is taken.")) == 2
  })
}

test "a sign-up that can't be saved doesn't take the name" {
  with_server(() => {
    set_disk_fault(:full)
    expect send("early", "new ann").contains("nothing happened")
    set_disk_fault(:ok)
    _ = sign_up("ann")
  })
}

test "a sign-up that the disk can't vouch for still gives the player the key" {
  with_slow_server(() => {
    set_disk_fault(:error)
    reply = send("ann", "new ann")
    expect reply.ends_with("may or may not have happened.\n") and not reply.contains("Welcome")
    expect login_line(reply) is not none
  })
}

test "whatever fails, a sign-up is kept once it's welcomed, and its key works just if it was kept" {
  with_slow_server(() => {
    _ = receive("ann")
    _ = check_sign_up(simulate(() => send("ann", "new ann")))
  })
}

// A power failure or an outage resets the connection, which can lose a key that's on its way.
test "unless the network loses the key, a name is only taken if its player has it" {
  with_slow_server(() => {
    _ = receive("ann")
    (has_key, is_taken) =
      check_sign_up(simulate(except: [:power_loss, :outage], () => send("ann", "new ann")))
    expect has_key or not is_taken
  })
}

// ## Keys

// Sends a line on a new connection from an address on the Internet, and returns what comes back.
fn send_from(address: Str, line: Str) -> Text {
  fake_net.at(address)
  :ok(socket) = Net.connect("127.0.0.1", scenarios.port) else panic("can't connect")
  _ = Net.write(socket, "{line}\nquit\n")
  var reply = List<u8>()
  while Net.read(socket, edit reply, 4096) is :ok(_) {}
  Net.close(socket)
  reply.utf8_lossy()
}

test "a name is only opened by its own key, even after a power failure" {
  with_server(() => {
    login = sign_up("ann")
    other = sign_up("bo")
    power_loss()
    start([])
    expect send("again", login).contains("Welcome back, ann.")

    reply = write_bytes("thief", "{other.replace(" bo ", " ann ")}\n", 1s)
    expect reply.bytes().ends_with("That name and key don't match. Goodbye.\n")
    expect reply.is_closed()
  })
}

test "a key is shown to its owner alone, and is never saved or logged" {
  with_server(() => {
    since = scenarios.checkpoint()
    login = sign_up("annabel")
    key = login.cut_last(' ').1 else panic("no key")
    _ = send("twin", login)
    for line in ["report farm closed", "job", login] { _ = send("annabel", line) }

    var shown = send("bo", "new annabel") + send("bo", "new bo")
    for line in ["scores", "look", "why farm", "route farm", "map", "stranded", "tow", "help"] {
      shown += send("bo", line)
    }

    wait(5s)
    shown += receive("bo")
      + send("guess", "login annabel {key[1..]}")
      + send("mix-up", "login bo {key}")
    expect shown.contains("annabel") and not shown.contains(key[1..])
    expect scenarios.count_writes_containing("annabel") > 0
    expect scenarios.count_writes_containing(key) == 0 and since.places_reached(key[1..]) == []
  })
}

test "a wrong key gets the same reply for any name, and the commands after it aren't run" {
  with_server(() => {
    login = sign_up("ann")
    attempts: List<Text> = ["{login}0", login[..login.size - 1], login.replace(" ann ", " nobody ")]
    replies = attempts.map(line => send(line, "{line}\nreport farm closed"))
    expect replies.all(reply => reply == replies[0] and reply.ends_with("don't match. Goodbye.\n"))
    expect not send("ann", "why farm").contains("reported")
  })
}

test "wrong keys from a neighbor on the same address don't lock a player out" {
  with_server(() => {
    login = sign_up("ann")
    replies = List.filled_by(40, i => send_from("93.184.216.34", "login ann {i}"))
    expect replies.any(reply => reply.contains("Too many wrong keys"))
    expect send_from("93.184.216.34", login).contains("Welcome back, ann.")
  })
}

// ## A player's connection

test "a typo doesn't end the game, but quit does" {
  with_server(() => {
    _ = sign_up("ann")
    expect send("ann", "lok").starts_with("I don't understand that.")
    reply = write_bytes("ann", "quit\n", 1s)
    expect reply.bytes() == "Goodbye.\n" and reply.is_closed()
  })
}

test "a line may have 256 bytes, and no more" {
  with_server(() => {
    _ = sign_up("ann")
    expect send("ann", "{"scores".pad_end(256)}\r").contains("1. ann")
    reply = write_bytes("ann", "{"scores".pad_end(257)}\n", 1s)
    expect reply.bytes() == "That line is too long. Goodbye.\n" and reply.is_closed()
  })
}

test "silence closes a connection after 5 minutes, or after an hour once it has signed in" {
  with_slow_server(() => {
    farewell = "You've been quiet for too long. Goodbye.\n"
    _ = sign_up("ann")
    _ = receive("stranger")
    wait(295s)
    expect receive("stranger") == ""
    wait(10s)
    expect receive("stranger") == farewell

    wait(54m)
    expect not receive("ann").contains(farewell)
    wait(2m)
    expect receive("ann").ends_with(farewell)
  })
}

test "a driver is told of an arrival without asking, and nobody else is" {
  with_server(() => {
    _ = sign_up("ann")
    _ = sign_up("bo")
    expect send("ann", "drive farm").contains("You set off for the Farm (3 min).")
    wait(4s)
    expect receive("ann").contains("You reach the Farm.\n")
    expect not receive("bo").contains("You reach")
  })
}

test "the radio announces a change of mind, unless it's off" {
  with_server(() => {
    for name in ["ann", "bo", "cy"] { _ = sign_up(name) }
    expect send("cy", "radio off").ends_with("The radio is off.\n")
    _ = send("ann", "report farm closed")
    wait(2s)
    expect receive("bo").contains("[radio] VOICE: There is no longer a road between the Farm")
    expect receive("cy") == ""
  })
}

test "two connections under one name share one van" {
  with_server(() => {
    _ = send("twin", sign_up("ann"))
    (first, second) = simulate(
      only: [],
      () => tasks.all(() => send("ann", "drive farm"), () => send("twin", "drive island")),
    )
    expect first.contains("You set off") != second.contains("You set off")
  })
}

// ## Starting and stopping the server

test "a minute of under 10 ms is refused, with exit code 2" {
  scenarios.run(main, autostart: false, () => {
    ended = scenarios.run_command("--listen 127.0.0.1:8090 --minute 9ms")
    expect ended.exit_code == 2 and ended.stderr.contains("has to be at least 10ms")
  })
}

test "a second server on a folder that's in use exits with 3" {
  with_server(() => {
    expect scenarios.run_command("--listen 127.0.0.1:8091").exit_code == 3
    _ = sign_up("ann")
  })
}

test "the server starts on a full disk, and shows the world as it was" {
  with_server(() => {
    login = sign_up("ann")
    wait(30s)
    scenarios.kill()
    set_disk_fault(:full)
    start([])
    expect send("again", login).contains("08:30 at the Village.")
  })
}

test "the world's clock runs by itself, and stands still while the server is down" {
  with_server(() => {
    login = sign_up("ann")
    wait(30s)
    expect send("ann", "LOOK")
      .contains("08:30 at the Village. The reservoir is 45% full and rising.")
    power_loss()
    wait(5m)
    start([])
    expect send("again", login).contains("08:30 at the Village.")
  })
}

test "a player is told when the server is stopping" {
  with_slow_server(() => {
    _ = sign_up("ann")
    scenarios.send_sigterm()
    expect receive("ann") == "The server is stopping. Goodbye.\n"
  })
}

// ## Reports and retractions

test "reports that race, from two connections under one name, make one witness" {
  with_server(() => {
    _ = send("twin", sign_up("ann"))
    _ = sign_up("bo")
    _ = simulate(only: [], () => {
      tasks.map(["ann", "twin", "bo"], connection => send(connection, "report pub closed"))
    })

    reply = send("bo", "why pub")
    expect reply.count("ann reported it closed") == 1 and reply.count("bo reported it closed") == 1
  })
}

test "whatever fails, a report that the voice thanked you for is kept" {
  with_server(() => {
    login = sign_up("ann")
    reply = simulate(() => send("ann", "report farm closed"))

    expect send("again", login).contains("Welcome back")
    is_kept = send("again", "why farm").contains("ann reported it closed")
    expect if reply.contains("Thank you") { is_kept } else { true }
    expect if reply.contains("nothing happened") { not is_kept } else { true }
  })
}

test "when two retractions of one report race with another driver's report, just it is withdrawn" {
  with_slow_server(() => {
    _ = send("twin", sign_up("ann"))
    _ = sign_up("bo")
    _ = send("ann", "report pub closed")
    moves: List<(Text, Text)> = [
      ("ann", "retract pub"),
      ("twin", "retract pub"),
      ("bo", "report pub closed"),
    ]
    replies = simulate(only: [], () => {
      tasks.map(moves, ((connection, line)) => send(connection, line))
    })

    expect replies.count(reply => reply.contains("Withdrawn")) == 1
    expect replies.count(reply => reply.contains("You have no report")) == 1
    why = send("bo", "why pub")
    expect why.contains("bo reported it closed") and not why.contains(" ann ")
  })
}

test "a retraction is kept if the server is killed just after its answer" {
  with_slow_server(() => {
    login = sign_up("ann")
    _ = send("ann", "report pub closed")
    wait(slow_minute * 5)
    expect send("ann", "retract pub").ends_with("VOICE: Withdrawn. I have village-pub as open.\n")
    scenarios.kill()
    start([])
    expect send("again", login).contains("Welcome back")
    why = send("again", "why pub")
    expect why.contains("in all") and not why.contains(" ann ")
  })
}

test "whatever fails, a retraction that the voice confirmed is kept" {
  with_slow_server(() => {
    login = sign_up("ann")
    expect send("ann", "report farm closed").contains("Thank you")
    reply = simulate(() => send("ann", "retract farm"))

    expect send("again", login).contains("Welcome back")
    is_listed = send("again", "why farm").contains("ann reported it closed")
    expect if reply.contains("Withdrawn") { not is_listed } else { true }
    expect if reply.contains("nothing happened") { is_listed } else { true }
  })
}

// ## Blame and warnings

// Has ann vouch for chapel-pub from the Pub, and returns once a motorist has gone in on her word.
fn lure_motorist() {
  expect send("ann", "drive pub").contains("You set off")
  wait(7s)
  expect send("ann", "report chapel open").contains("Thank you")
  while not send("ann", "stranded").contains("  chapel-pub ") { wait(1s) }
}

test "when taking a lie back, a tow and another report race, just the liar is blamed" {
  // After a retraction, bo's word that it's open would stand alone, and send in another motorist.
  (taking_back, finding) = each(("report chapel closed", "open"), ("retract chapel", "closed"))
  with_server(() => {
    names: List<Text> = ["ann", "bo", "cy"]
    for name in names { _ = sign_up(name) }
    for name in names[1..] { _ = send(name, "drive pub") }
    lure_motorist()

    lines: List<Text> = [taking_back, "report chapel {finding}", "tow"]
    replies = simulate(only: [], () => tasks.map_index(3, i => send(names[i], lines[i])))
    wait(21s)
    for i, name in names {
      heard = replies[i] + receive(name)
      expect heard.contains("Your evidence on chapel-pub was contradicted.") == (name == "ann")
    }
  })
}

test "a restart between the splash and the complaint doesn't save a liar from the blame" {
  (loses_power, retracts) = (each(false, true), each(false, true))
  with_server(() => {
    login = sign_up("ann")
    lure_motorist()
    for finding in ["closed", "open", "closed"] { _ = send("ann", "report chapel {finding}") }
    if retracts { expect send("ann", "retract chapel").contains("Withdrawn") }
    if loses_power { power_loss() } else { scenarios.kill() }
    start([])
    expect send("again", login).contains("Welcome back")
    wait(21s)
    expect receive("again").count("Your evidence on chapel-pub was contradicted.") == 1
  })
}

test "a van that was on the road before a warning doesn't check it, even after a restart" {
  with_server(() => {
    login = sign_up("ann")
    _ = sign_up("bo")
    wait(14s)
    expect send("bo", "look\ndrive pub").contains("08:14 at the Village.")
    wait(1s)
    expect send("ann", "look").contains("There's a reward for `report pub closed`.")
    _ = send("ann", "report pub closed")
    wait(2s)
    scenarios.kill()
    start([])
    expect send("again", login).contains("08:17 at the Village.")
    wait(4s)
    why = send("again", "why pub")
    expect why.contains("bo drove it 1 min ago")
    expect why.contains("ann reported it closed 6 min ago (trust 50: 0 borne out, 0 contradicted)")
  })
}

// ## Tows

// Reads on to the tow's own answer, since `send` may return in the pause after some unread news.
fn try_to_tow(name: Str) -> Text {
  reply = scenarios.write_bytes_until(name, "tow\n", 2s, so_far => {
    so_far.bytes().contains("You hook up") or so_far.bytes().contains("Nobody needs a tow")
  })

  reply.bytes().utf8_lossy()
}

test "the radio announces a tow, and doesn't catch up a driver who had it off" {
  with_slow_server(() => {
    _ = sign_up("ann")
    approach("ann", "island")
    while not send("ann", "look").contains("In the water nearby") { wait(slow_minute) }
    for name in ["bo", "cy"] { _ = sign_up(name) }
    _ = send("cy", "radio off")

    reply = try_to_tow("ann")
    motorist = reply.cut_text("You hook up ").1?.cut(',').0 else panic("no tow: {reply}")
    expect receive("bo") == "[radio] ann is towing {motorist} out of the lake at the Island.\n"

    wait(slow_minute)
    expect send("cy", "radio on") == "The radio is on.\n"
    wait(slow_minute * 10)
    expect not receive("cy").contains("is towing")
  })
}

test "when more drivers than motorists tow at once, each motorist pays once" {
  with_server(() => {
    names = List.filled_by(12, i => "truck{i}")
    for name in names { _ = sign_up(name) }

    // Two of them vouch for Low Street, which soon floods, until someone is in the water.
    expect becomes_true(5m, () => {
      for name in names[..2] { _ = send(name, "report pub open") }
      send("truck0", "look").contains("In the water nearby")
    })

    replies = simulate(only: [], () => tasks.map(names, name => try_to_tow(name)))
    towed =
      replies.filter_map(reply => some(copy (try reply.cut_text("You hook up ").1).cut(',').0))
    expect 0 < towed.size < names.size and Set.of(towed).size == towed.size
    expect replies.count(reply => reply.contains("Nobody needs a tow")) == names.size - towed.size
  })
}

test "when two drivers race for the only motorist, one is paid" {
  with_server(() => {
    names: List<Text> = ["ann", "bo"]
    for name in names { _ = sign_up(name) }
    for name in names { _ = send(name, "drive island") }

    // Valley Road is under water from the start. Ann clears it until just one motorist is left.
    expect becomes_true(2m, () => {
      nearby = send("ann", "look").lines().first_where(line => line.starts_with("In the water"))
        else return false
      if nearby.contains(",") { _ = send("ann", "tow") }
      not nearby.contains(",")
    })

    replies = simulate(only: [], () => tasks.map(names, name => try_to_tow(name)))
    expect replies.count(reply => reply.contains("You hook up")) == 1
    expect replies.count(reply => reply.contains("Nobody needs a tow")) == 1
  })
}

test "a tow at the water's edge keeps the van's journey, even across a restart" {
  with_slow_server(() => {
    login = sign_up("ann")
    approach("ann", "island")
    wait(slow_minute)
    expect send("ann", "go tower").contains("You brake at the water's edge.")
    while not try_to_tow("ann").contains("You hook up") { wait(slow_minute) }
    wait(slow_minute * 4)
    scenarios.kill()
    start([])
    expect send("again", login).contains("working the winch, with 4 min to go.")
    wait(slow_minute * 4)
    expect send("again", "ford").contains("for $15, and churn off toward the Orchard (6 min).")
    wait(slow_minute * 10)
    expect send("again", "look").contains(" at the Tower.") and cash_of("ann", "again") == 40
  })
}

test "whatever fails, a tow's fee and its rescue are saved together, and kept once confirmed" {
  with_slow_server(() => {
    login = sign_up("ann")
    approach("ann", "island")
    while not send("ann", "look").contains("In the water nearby") { wait(slow_minute) }
    in_lake = send("ann", "stranded").count(" min\n")

    reply = simulate(() => send("ann", "tow"))

    is_paid = was_saved(reply, "You hook up", login, 55)
    expect send("later", "stranded").count(" min\n") == if is_paid { in_lake - 1 } else { in_lake }
    expect send("later", "look").contains("working the winch") == is_paid
  })
}

// ## The truck and parcels

// The roads from the Village that are dry at first, and what a prompt delivery there pays.
table errand(address: Str) -> (Str, Int) {
  "Dam"    => ("boatyard dam", 57)
  "Quarry" => ("boatyard dam quarry", 60)
  "Mill"   => ("pub mill", 60)
  "Chapel" => ("pub mill chapel", 63)
  else     => ("pub mill chapel tower", 60)
}

test "a charge that the disk can't vouch for is neither confirmed nor denied" {
  with_slow_server(() => {
    _ = sign_up("ann")
    approach("ann", "island")
    wait(slow_minute)
    set_disk_fault(:error)
    expect send("ann", "ford orchard")
      == "You reach the Island.\nThe server had trouble saving, so that may or may not have happened.\n"
  })
}

test "whatever fails, the truck is paid for just if it crosses, and it does once confirmed" {
  with_slow_server(() => {
    login = sign_up("ann")
    approach("ann", "island")
    wait(slow_minute)

    reply = simulate(() => send("ann", "ford orchard"))

    has_paid = was_saved(reply, "You hire", login, 15)
    wait(slow_minute * 7)
    expect send("later", "look")
      .contains(if has_paid { "at the Orchard." } else { "at the Island." })
    expect send("later", "why island orchard").contains("ann drove it") == has_paid
    expect cash_of("ann", "later") == if has_paid { 15 } else { 30 }
  })
}

test "whatever fails, a parcel is paid for once, and stays paid once that's announced" {
  set_time_limit(120s)
  with_slow_server(() => {
    login = sign_up("ann")
    job = send("ann", "job")
    (way, pay) = errand(job.cut_text(" for the ").1?.cut(' ').0 else panic("no job: {job}"))
    for i, place in way.words().list() {
      if i > 0 { wait(slow_minute) }
      approach("ann", place)
    }

    news = simulate(() => {
      wait(slow_minute)
      receive("ann")
    })

    is_paid = was_saved(news, "Delivered!", login, 30 + pay)
    expect send("later", "look").contains("with 1 min to go") == not is_paid
    wait(slow_minute * 3)
    expect receive("later").count("Delivered!") == if is_paid { 0 } else { 1 }
    expect cash_of("ann", "later") == 30 + pay
    expect not send("later", "look").contains("You're carrying")
  })
}

// ## Rewards

// Low Street floods at 08:15, and by 08:21 nobody is left on it to contradict a report.
fn wait_for_reward(name: Str) {
  for minutes in [10, 11] {
    _ = send(name, "look")  // An hour's silence would close the connection.
    wait(slow_minute * minutes + 5s)
  }

  expect send(name, "rewards").ends_with("  village-pub       flooded 6 min ago\n")
}

fn report_flood_and_quit() -> Text {
  login = sign_up("ann")
  wait_for_reward("ann")
  expect send("ann", "report pub closed").contains("Thank you")
  _ = send("ann", "quit")
  login
}

test "when reports race for a reward, each name gets one share, and is told with the radio off" {
  with_slow_server(() => {
    login = sign_up("ann")
    wait_for_reward("ann")
    _ = send("twin", login)
    _ = sign_up("bo")
    connections: List<Text> = ["ann", "twin", "bo"]
    for connection in connections { _ = send(connection, "radio off") }
    _ = simulate(only: [], () => {
      tasks.map(connections, connection => send(connection, "report pub closed"))
    })

    wait(slow_minute * 2)
    for connection in connections {
      expect receive(connection) == "COUNTY: You're paid $25 for village-pub, and have $55.\n"
    }
  })
}

test "a reward is paid once if the server is killed just before its minute, or just after" {
  delay = each(slow_minute - 30s, slow_minute)
  with_slow_server(() => {
    login = report_flood_and_quit()
    wait(delay)
    scenarios.kill()
    start([])
    expect send("again", login).contains("There's a reward for") == (delay < slow_minute)
    wait(slow_minute * 5)
    expect cash_of("ann", "again") == 80
  })
}

test "whatever fails in its minute, a reward is paid once, to a driver who has left" {
  set_time_limit(120s)
  with_slow_server(() => {
    login = report_flood_and_quit()
    simulate(() => wait(slow_minute))

    is_paid = was_saved("", "COUNTY: You're paid", login, 80)
    expect send("later", "rewards").contains("  village-pub ") == not is_paid
    wait(slow_minute * 4)
    expect receive("later").count("COUNTY: You're paid") == if is_paid { 0 } else { 1 }
    expect cash_of("ann", "later") == 80
  })
}
