# Continue Into the Lake

This is the server for a driving game that people play together, by typing lines of text.

The roads around a reservoir flood and reopen, but the navigation voice has only a survey from 1961 and what drivers have shown it. Two dozen motorists do whatever it says. You run deliveries, report closures (true or not), tow the motorists out for a fee, and collect the county's rewards for putting the voice right. If you take the amphibious truck straight across, the voice concludes that there's a road.

## A first game

Build the server, and start a new world in which each minute lasts an hour, so that nothing moves while you try it:

    stet build
    tmp/main --listen 127.0.0.1:7000 --data tmp/example --minute 1h

In another terminal, connect with `nc 127.0.0.1 7000` or any other line-by-line client, and type what follows each `>`. Only your key will be different.

    CONTINUE INTO THE LAKE
    The valley was flooded for a reservoir years ago. Nobody told the navigation voice.
    Type `new NAME` to start, or `login NAME KEY` to come back.
    > new ann
    Signing you up. Keep this line, which lets you back in:
      login ann 4ed7ea5de265b5cfdb5239584cc0e68e
    Welcome, ann.
    08:00 at the Village. The reservoir is 35% full and rising.
      boatyard  5 km  dry road
      farm      3 km  dry road
      island    3 km  dry road
      pub       6 km  dry road
    You have $30. Your record is trust 50: 0 borne out, 0 contradicted.
    Try `job` and then `go`. Type `help` for the other commands.
    > route pub
    VOICE: village > pub, 6 km.
    > report pub closed
    VOICE: Thank you. I have village-pub as closed.
    > why pub
    VOICE: There is no road between the Village and the Pub.
      -50  ann reported it closed 0 min ago (trust 50: 0 borne out, 0 contradicted)
      +15  my survey of 1961 shows Low Street
      -35  in all, and I believe in anything above 0
    > go pub
    VOICE: Continue on Farm Lane for 3 km, to the Farm.
    You set off for the Farm (3 min).
    > quit
    Goodbye.

The voice believed your lie, and sent you the long way round. For a real game, stop the server with Ctrl-C and start it with only `--listen`. A minute then lasts a second.

## The rules

`look` shows the truth about where you are, `map` shows what the voice believes, and `help` lists the other commands. `job` loads a parcel, which pays at its address, and `go` takes you there. A `tow` takes 8 minutes and pays $25. At the water's edge you can `ford` in the truck for $15, or `continue` into the lake and lose 12 minutes.

**The voice believes in a road when the evidence for it outweighs the evidence against.**
- Each witness's latest report or journey on that stretch weighs as much as their trust, and fades to nothing over six hours.
- The motorists are one witness, with a trust of 30. The survey weighs 15 for each road on it, and never fades.
- To `report` on a stretch, you have to be at one end of it and not busy.

**Your trust starts at 50, and depends on your last ten checks.** Each that bore you out adds 5, and each that contradicted you takes 15, though it never falls below 5.
- Someone else's journey, or another player's sinking, checks your latest evidence on that stretch if that's under an hour old. You're checked at most once an hour on each stretch.
- Your report that a stretch is closed is a *warning*, unless your last warning there was under an hour ago. On a stretch of K km, a journey that gets through less than K minutes after your warning doesn't check your "closed", since the road may have flooded behind it.

**A motorist who goes into the lake complains 20 minutes later,** or when towed if that's sooner.
- If your latest evidence there said open at the splash, and was under an hour old, you're contradicted. Retracting or reversing it afterward doesn't save you.
- Otherwise, you're borne out if your latest evidence at the complaint says closed, and is under an hour old. Nobody else is checked.

**`retract` withdraws your report,** from either end of its stretch, if you aren't busy. It's free and takes no time.
- You then have no evidence there, and may report again at once. Verdicts and money that you've already had stay.
- You can't retract a journey, a sinking, or a report that's six hours old.

**The county posts a reward when a road floods or reopens and the voice has it wrong.** The radio announces it, `rewards` lists it, and `look` suggests the report to make.
- It's settled in the first minute that the county finds the voice has the road right. It's withdrawn if nobody qualifies, or if the road changes again first.
- You share it if your latest report or journey on that road is true, dates from the minute of the change or later, and is under six hours old. You needn't be nearby, or signed in.
- You get your trust in dollars, divided by the number who share, and rounded down.

NOTES.md has the finer points.

## Running a server

The world is saved in the folder `data`, or the one given by `--data`. Take a backup before you upgrade, since a release opens older worlds but may not open newer ones. `--minute` has to be at least 10ms. The server exits with 2 for a bad option, 3 if its folder is in use, and 4 if the data is damaged.

The server has these limits:
- Connections aren't encrypted.
- There's room for 10,000 names, and a name stays taken even if its key is lost.
- A person with two names is two witnesses. An address may try 20 sign-ups an hour, which only slows that down, and a restart resets the count.
- The clock slows with thousands of busy drivers. With 2,000, it runs at about two thirds of its speed. With 9,000 or more, it runs at under a third, and commands can wait over 20 seconds.
- It takes one connection for each 320 KB of its memory limit, and tells any more that the valley is full. The limit on open files also caps them, at about 450 for 1,024 files.
- With `STET_MEMORY=48M`, all 10,000 names get in if 100 play at a time. That's too little for all their vans to make long journeys at once. The clock stands still while memory is full, and a restart frees what the news was using.

The rules can also be unfair, or be gamed:
- Spare names can dilute a reward to nothing. At a trust of 50, 51 sharers get $0 each.
- A true report made just before a road changes can bring about a reward, which its teller can then collect. A lie told then tends to prevent one.
- A false warning is spared just as a true one is.
- A driver who drove a dry road can be blamed for a splash after it floods.
- Any verdict shields a driver on that stretch for an hour, even one who then lies.

## What's proved, and what's only tested

`stet prove` proves these things:
- **The voice doesn't peek.** It learns only from reports, retractions, finished journeys and complaints, and believes in a road just when the weights add up to more than 0.
- **Its route is a shortest one** on the map that it believes, and it only says that there's none when there's none. Each leg that a guided van or a motorist is sent on is the first of that route.
- **A witness counts once.** Weights, trust, checks, warnings and the blame for a splash follow the rules above.
- **A retraction takes away just your own report,** and doesn't depend on the water.
- **Money is paid once.** A driver's cash only moves for a parcel, a tow, the truck or a reward, and by the right amount. A reward is only paid for true evidence, and costs the county $100 at most.
- **A tow leaves your van where it was,** with its parcel and, unless you type `stop`, its destination.
- **A name belongs to its key.** A connection only acts under a name that it has just signed up for or given the key to, and a key is never replaced.

The proofs take the store's word for how its tables behave, and nearly all of them leave out a panic, which would abandon that change. That cash is never negative is checked at run time. That a key is hard to guess isn't proved. It's 16 random bytes.

Everything else is only tested, by `stet test --scripts`. That includes:
- reading commands and passing answers back, and the wording of nearly every reply, including the list that `why` prints;
- that each motorist is moved when due and the move saved, that `ford` is accepted when it should be, how long a tow takes, and how a parcel's price and deadline are set;
- that a key is never saved, logged or shown to anyone else, and the limits on sign-ups and wrong keys;
- races between players, recovery from a crash or a bad disk, opening older worlds, dropping old news, and crowds of up to 10,000 drivers.

## Where things are
| In src/ | |
|-|-|
| atlas, terrain | what everyone knows of the valley, and the truth about it |
| evidence, voice, routes, speech | what the voice has heard, believes, plans and says |
| drivers, parcels, old_drivers | a player's van and its load, and how older worlds saved them |
| driving, jobs, reporting, towing | what players do |
| clock, arrivals, traffic, motorists | what happens in each minute, to the vans and then the motorists |
| splashes | on whose word each motorist went in, until they complain |
| county, shares | the rewards, and who gets what |
| commands, views, chart, news, refusal | what players type and see |
| main, talk, accounts, state | the server, what it saves, and the rules of every change |
| lessons, inspection | for claims only: what the voice is due to learn, and the county to do |

The tests are beside the code, and share helpers.tests. ledger.tests is a slow model of whole games. The scripts in test/ run the built server, and so do those in slow/, which take minutes and are run by hand. package.stet says which modules may use which.
