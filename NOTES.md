# Notes

## Open questions
- **Is a witness a name or a person?** The spec doesn't say, and here it's a name with a secret key. Someone who signs up twice is two witnesses. Sign-ups are limited for each address, which slows that down but doesn't stop it.
- **Is the outdated map evidence?** Here it is: the voice was given an old survey, and counts it as one faint witness that never fades.
- **Are the motorists witnesses?** They only go where the voice sends them, so here the whole crowd counts as one witness. Otherwise they'd outvote every player.
- **May repeating a true report build a record?** Here it does, by one check an hour. A driver who keeps reporting a busy dry road reaches a trust of 100, and then weighs as much as two newcomers, though they're still one witness. If that's "counting as two", a report could earn a check only when it changes the driver's story.
- **May a liar take a lie back unpunished?** Here only the latest report is checked. So a driver can lure motorists in, report the road closed just before they complain, and be borne out. Over 25 hours of the game, that sank 234 motorists and left a trust of 100, where standing by the lie sank 34 and left 5. The voice could instead check the report that the motorists followed.
- **When did a motorist sink?** Here the voice dates it from the complaint, up to 20 minutes late, and `why` does too. So it can contradict a driver who truly drove the road after it had reopened. It could be dated from the splash, and check only earlier reports.
- **How many play at once, and how fast may they type?** Commands aren't paced, and `go`, `route` and `map` weigh every report in the valley. With 2,000 busy drivers the clock runs at about two thirds of its speed, and with 5,000 a reply can take 9 s. In a full valley, one name with 500 connections can delay everyone by seconds, and one connection that floods `report` keeps the disk busy. A pace for each name would curb the floods, but would limit bots too.
- **Should unused names expire?** Here they never do, so one address could fill the valley for good in three weeks. And a name stays taken if its key is lost on the way to the player, as it can be if the connection is reset just then. A name could be held only once its key has been typed back.

## Rules that must always hold
1. The voice never peeks. What it believes depends only on the evidence that it has received, and on the time.
2. The route that it gives me is a shortest one on the map that it believes, and it only says that there's none when there's none.
3. However often I repeat a report, I count as one witness.
4. When I ask why, I'm shown the evidence that the voice really decides by.
5. A tow or a delivery is paid once, to one driver, and I never owe money.
6. Nobody drives or reports under my name without my key, and what the server has confirmed survives a crash.

## Other rules
- The voice knows where the places are, and which are neighbors. It can only come to believe in a road between neighbors.
- Repeating a report renews its date. It doesn't add weight beyond the witness's trust.
- A report has to be made while parked at one end of the stretch. Every finished journey is evidence, whether or not the driver wants it to be.
- Only a journey by another witness checks a report, and only the driver's latest, within an hour of it. A driver is checked at most once an hour on each stretch. The voice can't tell a lie from a road that has since flooded.
- A van covers a kilometer a minute, and the truck half that. A vehicle that sets off on a dry road gets through, even if the road floods meanwhile.
- In each minute, all the vans arrive before any is guided onward, and then the motorists move.
- A van stops at the water, and the voice learns nothing from that. A player who continues loses 12 minutes, and the voice learns that they sank.
- While a van is under way, `route`, `why` and `map` take it to be where it last set off from.
- At the water's edge, `ford` and `continue` take the stretch that the van stopped at, even if the voice has since changed its mind. `go` asks it again.
- The truck costs $15 a crossing. Where there's no dry way out, it costs no more than the driver has.
- A stranded motorist tells the voice after 20 minutes, or when towed if that's sooner. After an hour the county recovers them, and nobody is paid.
- A driver carries one parcel at a time, and can't abandon it. Its pay and the deadline for its $20 tip go by the distance straight across the water: $10 plus $3 a kilometer, and 8 minutes plus 1.5 a kilometer.
- The radio announces the first motorist in the water on a stretch, and then every fourth. A client that falls more than 50 items behind misses the oldest, and news from before a login isn't shown.
- The world runs whenever the server does, and a van finishes its journey after its player leaves. The world stands still while it can't be saved.
- A name is 2 to 16 ASCII letters or digits, in either case. A lost key can't be recovered. Two connections under one name share one van.
- The key is shown before the sign-up is saved, and "Welcome" confirms it. If the key comes but the welcome doesn't, either the key works or the name isn't the player's. The right key works however many wrong ones have come from its address.
- There's room for 10,000 names, and an address may try 20 sign-ups an hour. A line may have 256 bytes. A connection is closed after 5 minutes of silence before sign-in, or an hour after it, and at once for a wrong key or a first line that isn't a command.
- The server takes one connection for each 320 KB of its memory limit, and tells any more that the valley is full.
