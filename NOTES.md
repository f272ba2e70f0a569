# Notes

## Rules that must always hold
1. The voice never peeks. What it believes depends only on the evidence that it has received, and on the time.
2. The route that it gives me is a shortest one on the map that it believes, and it only says that there's none when there's none.
3. However often I repeat or change a report, I count as one witness.
4. When I ask why, I'm shown the evidence that the voice really decides by.
5. A tow or a delivery is paid once, to one driver, and I never owe money.
6. Nobody drives or reports under my name without my key, and what the server has confirmed survives a crash.
7. If a motorist goes in on my word of under an hour ago, the complaint contradicts me whatever I show or retract afterward, unless I've been checked there within the hour.
8. Until a motorist complains, the voice's beliefs, routes and trust are the same as if that motorist were still on the road.
9. Each flooding or reopening is paid for at most once, crash or no crash, and with $100 at most, however many drivers report it and however often.
10. I only get a share of a reward if my latest evidence on that road is true and was given since it changed.
11. The county tells the voice nothing. Given the same reports and journeys, its beliefs, routes and trust are the same as with no rewards.
12. A retraction takes away just my own report's weight on that stretch. Everyone else's evidence, and mine elsewhere, stays as it was.
13. Neither a retraction's answer nor its effect on the voice depends on where the water really is.
14. A van or a motorist that set off in an earlier minute than my warning never contradicts it. Whatever I repeat, reverse or retract, I get one warning an hour on each stretch at most.
15. A tow leaves my van's place and its journey as they were.
16. News for drivers who have left doesn't pile up.

## Other rules
- A witness is a name with a key. The survey is evidence. The motorists are one witness.
- A repeated true report may build a record, up to a trust of 100. That's one witness with a good record.
- The voice knows where the places are, and which are neighbors. It can only come to believe in a road between neighbors.
- Repeating a report renews its date. It doesn't add weight beyond the witness's trust.
- A report has to be made, or retracted, while parked at one end of the stretch. Every finished journey becomes evidence, but its driver can replace it with a report, and retract that.
- A driver can retract their latest evidence on a stretch just if it's a report, and is under six hours old. They then have none there: nothing weighs, is listed by `why`, is checked by a journey or shares a reward, and what the report replaced doesn't come back, even if that was a journey.
- A report that's retracted before a splash isn't blamed for it, and one that's retracted before a complaint isn't borne out by it. One that's retracted in the minute of the splash or later is still blamed, by rule 7.
- A journey by another witness, a player's own sinking included, is dated from its end. It checks only a driver's latest evidence, within an hour of it.
- "Before my warning" goes by whole minutes, so a van that set off earlier in the warning's own minute does check it.
- A warning spares whichever report of closed is its driver's latest when the journey ends, even if they've reversed or retracted in between. It doesn't spare a report of open, and a sinking still bears it out. A world from before warnings has none.
- A driver is checked at most once an hour on each stretch, counted from one verdict to the next, whatever they retract in between. The voice can't tell a lie from a road that has since flooded.
- A van covers a kilometer a minute, and the truck half that. A vehicle that sets off on a dry road gets through, even if the road floods meanwhile.
- In each minute, all the vans arrive before any is guided onward, then the motorists move, and then the county looks at each road. What players type comes after that. So a van's journey that ends in the minute of a splash came before it, and a report in that minute came after.
- A van stops at the water, and the voice learns nothing from that. A player who continues loses 12 minutes, and the voice learns that they sank.
- While a van is under way, `route`, `why` and `map` take it to be where it last set off from.
- At the water's edge, `ford` and `continue` take the stretch that the van stopped at, even if the voice has since changed its mind. `go` asks it again.
- After a tow, a van that was at the water's edge waits at the same edge, and every command works as if its driver had waited instead. A tow that's under way in a world from before this rule ends with the van parked.
- The truck costs $15 a crossing. Where there's no dry way out, it costs no more than the driver has.
- A stranded motorist tells the voice after 20 minutes, or when towed if that's sooner. After an hour the county recovers them, and nobody is paid.
- A complaint replaces the motorists' evidence on that stretch, unless that came from a motorist who set off along it, or went in, after this splash. The drivers are checked either way.
- If a world from before splashes were noted has a motorist in the lake who has yet to complain, the blame goes by the evidence on file from before the splash, as the server first opens it. A sinking that's already on file there keeps its complaint's date, which is taken for its splash.
- A driver carries one parcel at a time, and can't abandon it. Its pay and the deadline for its $20 tip go by the distance straight across the water: $10 plus $3 a kilometer, and 8 minutes plus 1.5 a kilometer.
- When a road floods or reopens, any reward on it is withdrawn, and a new one is posted if the voice has it wrong. In any other minute, a reward is settled if the voice has its road right. Nothing else posts or ends one, so a world from before rewards has none until a road next changes.
- A settled reward is shared by the drivers whose latest evidence on that road is true, is dated in or after the minute of the posting, and is under six hours old. With no such driver, it's withdrawn. A journey goes by its end, so a crossing by truck counts if the road reopened on the way.
- A share is the driver's trust after that minute's verdicts, divided by the number who share, and rounded down. It's paid after that minute's parcel, and changes no record. A driver whose share comes to $0 still counts as sharing, but isn't told.
- The radio announces each posting and each ending of a reward, after that minute's news of what the voice believes.
- `rewards` lists those on offer, oldest first, even for a busy driver. `look` names the reward on each way out, so it names none while the driver is busy.
- The radio announces the first motorist in the water on a stretch, and then every fourth. A client that falls more than 50 items behind misses the oldest. An item is dropped once it's six hours old by the game's clock, or when the server stops. News from before a login isn't shown.
- The world runs whenever the server does, and a van finishes its journey after its player leaves. The world stands still while it can't be saved.
- A name is 2 to 16 ASCII letters or digits, in either case. A lost key can't be recovered. Two connections under one name share one van.
- The key is shown before the sign-up is saved, and "Welcome" confirms it. If the key comes but the welcome doesn't, either the key works or the name isn't the player's. The right key works however many wrong ones have come from its address.
- Commands aren't paced, names don't expire, and a key needn't be typed back.
- There's room for 10,000 names, and an address may try 20 sign-ups an hour, counted afresh after a restart. A line may have 256 bytes. A connection is closed after 5 minutes of silence before sign-in, or an hour after it, and at once for a wrong key or a first line that isn't a command.
- The server takes one connection for each 320 KB of its memory limit, or fewer if its limit on open files is low, and tells any more that the valley is full.
