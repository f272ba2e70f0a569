# Notes

## Rules that must always hold
1. The voice never peeks. Its beliefs, routes and trust depend only on the evidence that it has received, and on the time. It learns nothing from the water, from the county, or from a motorist who has gone in and has yet to complain.
2. The route that it gives me is a shortest one on the map that it believes, and it only says that there's none when there's none.
3. However often I repeat or change a report, I count as one witness.
4. When I ask why, I'm shown the evidence that the voice really decides by.
5. A retraction takes away just my own report's weight on that stretch. Neither its answer nor its effect depends on where the water is.
6. If a motorist goes in on my word of under an hour ago, the complaint contradicts me whatever I show or retract afterward, unless I've been checked there within the hour.
7. A van or a motorist that set off in an earlier minute than my warning never contradicts it. Whatever I repeat, reverse or retract, I get one warning an hour on each stretch at most.
8. A tow or a delivery is paid once, to one driver, and I never owe money.
9. Each flooding or reopening is paid for at most once, crash or no crash, and with $100 at most. I only get a share if my latest evidence on that road is true and was given since it changed.
10. A tow leaves my van's place and its journey as they were. Afterward, every command works as if I had waited instead.
11. Nobody drives or reports under my name without my key, and what the server has confirmed survives a crash.
12. News for drivers who have left doesn't pile up.

## Other rules

### Time and travel
- The world runs whenever the server does, and a van finishes its journey after its player leaves. The world stands still while it can't be saved.
- In each minute, all the vans arrive before any is guided onward, then the motorists move, and then the county looks at each road. What players type comes after that. So a van's journey that ends in the minute of a splash came before it, and a report or a retraction in that minute came after.
- A van covers a kilometer a minute, and the truck half that. A vehicle that sets off on a dry road gets through, even if the road floods meanwhile.
- While a van is under way, `route`, `why` and `map` take it to be where it last set off from.
- A van stops at the water. There, `ford` and `continue` take the stretch that it stopped at, even if the voice has since changed its mind, and `go` asks the voice again.
- Where there's no dry way out, the truck costs no more than the driver has.
- A driver carries one parcel at a time, and can't abandon it. Its pay and the deadline for its $20 tip go by the distance straight across the water: $10 plus $3 a kilometer, and 8 minutes plus 1.5 a kilometer.
- A motorist can be towed from either end of their stretch. After an hour in the lake the county recovers them, and nobody is paid.

### Evidence
- The voice knows where the places are, and which are neighbors. It can only come to believe in a road between neighbors.
- Every finished journey is evidence, and is dated from its end. That includes a player's sinking, and a crossing by truck, which the voice takes for a drive.
- A driver's new report or journey replaces their evidence on that stretch, so repeating a report renews its date. What it replaced doesn't come back if it's retracted, even if that was a journey.
- A retracted report isn't listed by `why`, checked by a journey, borne out by a complaint or blamed for a later splash, and it earns no share of a reward.
- The hour between a driver's checks on a stretch runs from one verdict to the next, whatever they show or retract in between.
- A warning goes by whole minutes, so a van that set off earlier in the same minute does check it. It spares whichever report of closed is its driver's latest when the journey ends, and a journey that it's spared from doesn't use up their hourly check. It doesn't spare a report of open, and a sinking still bears it out.
- A motorist's sinking is dated from the splash. It replaces the motorists' evidence on that stretch, unless that came from one who set off along it, or went in, after this splash. The drivers are checked either way.

### Rewards
- Only a flooding or a reopening posts a reward, so there's none for open water, for a road that never floods, or for undoing a lie told after the settlement.
- A share goes by the driver's trust after that minute's verdicts. It's paid after that minute's parcel, and changes no record. A driver whose share comes to $0 still counts as sharing, but isn't told.
- `rewards` lists those on offer, oldest first, even for a busy driver. `look` names the reward on each way out, so it names none while the driver is busy.

### News
- The radio announces each posting and each ending of a reward, after that minute's news of what the voice believes. It announces the first motorist in the water on a stretch, and then every fourth.
- A player isn't shown news from before they logged in, or what the radio said while they had it off. A client that falls more than 50 items behind misses the oldest. An item is dropped once it's six hours old by the game's clock, or when the server stops.

### Names and connections
- A name is 2 to 16 ASCII letters or digits, in either case. Two connections under one name share one van.
- The key is shown before the sign-up is saved, and "Welcome" confirms it. If the key comes but the welcome doesn't, either the key works or the name isn't the player's. A lost key can't be recovered. The right key works however many wrong ones have come from its address.
- A line may have 256 bytes. A connection is closed after 5 minutes of silence before sign-in, or an hour after it, and at once for a wrong key or a first line that isn't a command.

### Older worlds
- A world from before warnings has none, and one from before rewards has none until a road next changes.
- A tow that's under way in a world from before tows kept the van's edge ends with the van parked.
- If a world from before splashes were noted has a motorist in the lake who has yet to complain, the blame goes by the evidence on file from before the splash, as the server first opens it. A sinking that's already on file there keeps its complaint's date, which is taken for its splash.
