# Continue Into the Lake

The roads around a reservoir flood and reopen, but the navigation voice has only a survey from 1961 and what drivers have shown it. Two dozen motorists do whatever it says. You run deliveries, report closures (true or not), tow the motorists out for a fee, and collect the county's rewards for putting the voice right. Take the amphibious truck straight across, and the voice concludes that there's a road.

## Running it

    stet build
    tmp/main --listen 127.0.0.1:7000

Connect to that port with any line-by-line client, such as nc or telnet, and type `new NAME`. You get a `login` line to keep for next time, and the name is yours once you're welcomed. The connection isn't encrypted.

The world is saved in the folder `data`, or the one given by `--data`. A minute of the game lasts a second, which `--minute 500ms` would halve.

If you run a server, know its limits:
- A person with two names is two witnesses. The limit on sign-ups from each address only slows that down, and a restart resets it.
- A name stays taken even if its key is lost, and there's room for 10,000.
- Spare names can dilute a reward to nothing, since each share is rounded down. At a trust of 50, 51 sharers get $0 each.
- A true report made just before a road changes can bring about a reward, which its teller can then collect. A lie told then is true afterward, and tends to prevent one.
- The voice can't tell a true warning from a false one, so a false warning is spared too.
- A driver who drove a dry road can be blamed for a splash after it floods.
- Any verdict shields a driver on that stretch for an hour, even one who then lies.
- The clock slows with thousands of busy drivers. With 2,000, it runs at about two thirds of its speed. With 9,000 or more playing at once, it runs at under a third, and commands can wait over 20 seconds.
- The limit on open files also caps connections, at about 450 for 1,024 files.
- With `STET_MEMORY=48M`, all 10,000 names get in if 100 play at a time. That's too little for all their vans to make long journeys at once. The clock stands still while memory is full, and a restart frees what the news was using.

## Playing
Start with `job` and then `go`. `look` shows the truth about where you are, `map` shows what the voice believes, and `help` lists the rest. This is a dishonest morning, with some lines left out:

    > drive pub
    You reach the Pub.
    > ford chapel
    You hire the amphibious truck for $15, and churn off toward the Chapel (10 min).
    [radio] VOICE: Good news. There is a road between the Chapel and the Pub.
    [radio] Miss Dimmock has continued into the lake on chapel-pub, to the alarm of some ducks.
    VOICE: Your evidence on chapel-pub was contradicted. My trust in you is 40.
    > tow
    You hook up Miss Dimmock, who hands you a damp $25 (8 min).
    > why pub
    VOICE: There is a road between the Chapel and the Pub.
      +35  ann drove it 41 min ago (trust 40: 1 borne out, 1 contradicted)
      -27  the motorists sank on it 26 min ago (one witness, trust 30)
        0  my survey of 1961 shows nothing there
       +8  in all, and I believe in anything above 0

The voice believes in a road when the evidence for it outweighs the evidence against.
- Each witness's latest report or journey on that stretch weighs as much as their trust, and fades to nothing over six hours of the game.
- Your trust starts at 50. Someone else's journey or complaint can check your report, or your own journey. Of your last ten checks, each that bore you out adds 5, and each that contradicted you takes 15. It never falls below 5.
- Your report that a stretch is closed is a *warning*, unless your last warning there was under 60 minutes ago, whatever you've shown or retracted since. On a stretch of K km, a journey that gets through less than K minutes after your warning doesn't check your "closed", or use up your hourly check, since the road may have flooded behind it. The truck is treated like a van.
- The motorists are one witness, with a trust of 30. The survey weighs 15 for each road on it, and never fades.

`retract PLACE` withdraws your report on the stretch between here and there. It's free and takes no time, but as for `report`, you have to be at one end and not busy.
- The report then has no weight, `why` doesn't list it, no journey checks it, and it earns no share of a reward. You may report there again at once.
- Whatever it replaced doesn't come back. Verdicts and money that you've already had stay.
- You can't retract a journey, a sinking, or a report that's six hours old.

A motorist complains 20 minutes after the splash, or at the tow if that's sooner, and the sinking is dated from the splash.
- If your latest evidence on that stretch said open at the splash, and was under an hour old, you're contradicted. Retracting it or reporting the opposite changes the map at once, but doesn't save you.
- Otherwise, you're borne out if your latest evidence at the complaint says closed, and is under an hour old.
- Nobody else is checked, and nobody is checked twice within an hour on one stretch.

When a road floods or reopens and the voice has it wrong, the county posts a reward. The radio announces it, `rewards` lists those on offer, and `look` suggests the report to make.
- The reward is settled in the first minute that the county finds the voice has the road right. It looks after the vans and motorists have moved, and before what players type.
- You share it if your latest report or journey on that road is true, dates from the minute of the change or later, and is under six hours old. You needn't be nearby, or signed in.
- You get your trust in dollars, divided by the number who share, and rounded down. That changes no record.
- It's withdrawn if nobody qualifies, or if the road changes again first. There's none for open water, for a road that never floods, or for undoing a lie told after the settlement.

## What's proved
Where a rule says when a command is accepted, or what it answers, that's proved of the code for that command. Reading the typed line, passing it to that code and passing the answer back are only tested.

**The voice doesn't peek.**
- It believes in a road just when the survey and the witnesses' weights add up to more than 0. The weights, trust and records are exactly as above.
- As a minute passes, the voice learns of just the journeys that end and the complaints that fall due, wherever the water is by then. Any other change that the server saves tells it one thing at most: a report, a retraction or a stranded motorist's complaint.
- `report` is accepted from any driver who isn't busy and names a neighboring place, and the voice hears just what they said. No other action tells it anything, except `retract`, and a tow that brings a complaint forward.
- On the hour, it forgets just the evidence that's six hours old, which changes no belief.

The water does decide which journeys can begin, as it should. `drive` and `ford` take the stretch from the driver's place to the one that they name, and `continue` and a plain `ford` take the one that the van stopped at. A van only drives it if it's dry as the van sets off, and only sinks or fords if it isn't. If a driver isn't busy, `drive` is accepted for any neighboring place and `go` for any other place, though the van may meet water, or the voice may know no way. That `ford` is accepted when it should be is only tested.

**Its route is a shortest one.**
- `route` prints a shortest route over the roads that the evidence favors, and only says that there's none when there's none. The search always ends.
- On `go`, on each arrival under guidance, and whenever a motorist sets off, the leg that's taken is the first of the voice's own route at that moment. It's driven if it's dry. Otherwise a van stops, and a motorist goes in.

That's proved of all the vans that arrive in a minute, and of each motorist who moves. That every motorist is moved when they're due, and the move saved, is only tested, against another planner.

**A witness counts once.**
- The sum has one term for each witness. A report or a journey replaces what that witness showed before, and leaves their own record and all other stretches alone.
- A report touches nobody else's evidence. A journey checks each other driver once if their latest report or journey there is under an hour old, unless they've retracted it, been checked there within the hour, or are spared by a warning. It checks nobody else.
- A warning is recorded just as above, and nothing that its driver shows or retracts within the hour replaces or erases it. A van or a motorist that set off in an earlier minute never contradicts their "closed", and for one that set off any later, the warning makes no difference.
- A report never gains weight with age, or loses it for a better record. Being borne out never lowers trust, and being contradicted never raises it.
- `why` answers for the stretch that was asked about, and the voice's list of the evidence on a stretch has each witness once, at their true weight. That `why` prints that list faithfully is only tested.

**A retraction takes away just your own report.**
- `retract` is accepted just when the driver isn't busy, names a neighboring place, and has a report there that's under six hours old. It changes nothing but the voice.
- The sum on that stretch is then what it would be without that driver's term. Every record, everyone else's evidence, and the driver's own on other stretches stay as they were.
- No journey checks a retracted report, no later splash is blamed on it, and it earns no share of a reward.
- It doesn't change a complaint's verdict on a driver who was vouching at the splash, or the time of their last check.
- Whether it's accepted, what it does and the voice's answer don't depend on the water.

That the answer gives the voice's belief correctly is only tested, as is the wording of the refusals, and that `why` leaves the report out.

**A sinking is blamed on those who sent the motorist in.**
- In the minute of a splash, the server saves a note of who is to blame: just the drivers whose latest evidence there says open, and is from the hour before. Nothing alters the note before the complaint.
- The complaint contradicts each of them who has evidence on file there, whatever it says by then and even if it's retracted, unless they've been checked there within the hour. It checks the others just as above. Nobody on the note gains trust by it, and nobody else loses any.
- The sinking is dated from the splash. It replaces the motorists' evidence unless that's from one who set off, or went in, later.
- The voice learns nothing from a splash until the complaint.

That the server makes those notes for an older release's world as it starts is only tested, as is the wording of a verdict.

**Money is paid once.**
- In every change that the server saves, a driver's cash only moves for a parcel, a tow, the truck or a reward, and a parcel only goes away by being paid for at its address.
- Arriving there always pays just the parcel's price, with $20 more if it's in time. How that price and the deadline are set is only tested.
- A tow is accepted just when the driver isn't busy and has a motorist within reach. It pays $25 to that driver alone, and leaves one motorist fewer in the lake.
- The truck costs $15, or all that a poorer driver has if there's no dry way out. No action touches another driver's van or cash.

**A tow leaves your van where it was.**
- In every change that the server saves, a van that's towing keeps its place, its parcel and its destination, except that `stop` ends the guidance.
- When the tow ends, the van is waiting at the same edge if it was at one, and is otherwise parked.

That a tow takes eight minutes is only tested, as is that every command then answers as if you had waited.

**The county pays once, for the truth.**
- In every change that the server saves, rewards are posted and ended just as above, and each driver gets exactly their shares, on top of any parcel.
- A payment uses up its reward in the same change, and only another flooding or reopening posts a new one. One reward's shares add up to $100 at most.
- A driver is only paid if their latest evidence on that road is true, and is dated in or after the minute of the posting.
- The county's look at the roads leaves the voice exactly as it was.

What players are told about rewards, by the radio, `rewards`, `look` and the notice of a payment, is only tested.

**A name belongs to its key.**
- A connection only runs an action under a name that it has just signed up for, or for which it gave a key with the right hash. A name's hash is never replaced or dropped.
- A sign-up saves nothing until a key has been sent, and if it succeeds, the key that was saved is the one that was sent. The network can still lose it on the way.

That a key is hard to guess isn't proved. It's 16 random bytes.

The proofs take the store's word for how its tables behave. Nearly all are about calls that return, so they don't rule out a panic, which would abandon that change.

The compiler also refuses any call to the terrain or the notes of splashes from the voice's modules, lets only the code for connections test a key, and keeps that code from calling an action except by the proved way (package.stet). That cash is never negative is checked at run time.

The rest is only tested. That includes the other replies, that a key is never saved, logged or shown to anyone else, the limits on sign-ups and wrong keys, and races between players. So is recovery: a sign-up, a report, a retraction, a tow, a truck, a delivery and a reward are each tried with a crash, a power loss or a bad disk at each step, and the blame for a splash, a warning and a tow at the edge with a restart. Whole games' verdicts, warnings, retractions and rewards are compared with a slow model, in src/ledger.tests. That news is kept in order for six hours, and no longer, is tested in src/news.tests, and slow/small_server.py has 10,000 drivers come and go in 48 MB. test/crowd.py runs the built server with 1,000 drivers, and slow/full_valley.sh with 10,000. test/rush_hour.py has 10,000 arrive in one minute, test/mass_blame.py has them all vouch for a flooded road, test/mass_reward.py has them share one reward, and test/flood.py floods it with strangers.

## Where things are
| In src/ | |
|-|-|
| atlas, terrain | what everyone knows of the valley, and the truth about it |
| evidence, voice, routes, speech | what the voice has heard, believes, plans and says |
| drivers, driving, parcels, towing | what players do |
| motorists, traffic, clock | what happens by itself |
| splashes | on whose word each motorist went in, until they complain |
| county, shares | the rewards, and who gets what |
| commands, views, chart, news, refusal | what players type and see |
| main, talk, accounts, state | the server, what it saves, and the rules of every change |
| lessons, inspection | for claims only: what the voice is due to learn, and the county to do |
