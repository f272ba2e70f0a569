# Reviews

## 2027-01-07, at 9e31060
**No bug found.**

### Tried, on the built server
- Odd input: case, tabs, CRLF, NUL, non-ASCII, lines of 255 to 257 bytes, piped commands, a half-closed socket, the name `motorists`, a taken name, a wrong key, 5 minutes of silence, and bad values of `--minute`.
- Twelve drivers playing at random and at once for two minutes, at 10 ms a minute, with five kills. Through about 4,100 tows, 1,850 deliveries, 1,550 crossings, 900 retractions and 200 shares of rewards, the cash in `look` matched what each driver had been told. Each of 8,700 answers to `why` added up, matched its verdict, and listed nobody twice.
- A second server on the same data, directly and through a link. It exits with 3.
- Each data file cut short, emptied, removed or with a bit flipped. The server either has every driver or exits with 4. The exception is a journal that's cut after a kill, which looks like a crash: it starts without the missing changes, and logs the torn end.
- 10,000 names with four reports each, and a 10,001st, which is refused. With up to 20 connections flooding it with `scores`, `route`, `why`, `report` or `retract`, the clock made 8 or 9 minutes in 10 s, and another player waited 1.8 s at worst.

### For the owner to decide
Each of these follows the rules as written, and was seen in a new world, where village-pub floods at 08:15. The motorists are random, so times and sums vary.

1. **Honest drivers lose trust whenever a road floods under traffic.** Bo types `drive pub` at 08:14. At 08:15 ann types `report pub closed`, which is true, and is what the county is offering a reward for. At 08:16 a motorist who set off before the flood arrives, and ann is contradicted. Her trust falls to 35, so her reward is $35 and not $50. At 08:41 bo, who has reported nothing, is contradicted too, by a complaint. Should a journey that began before a report be able to check it?
2. **One check buys an hour of lying for free.** Bo types `drive pub` at 08:08. Ann reports it open at 08:13, and is borne out at 08:14. She reports it open again at 08:16, when it's flooded, and tows whoever goes in. By 09:13 she has had seven fees ($175), and her record is "trust 55: 1 borne out, 0 contradicted". This is the exception in rule 7 of NOTES.md. Should being borne out shield a driver from a complaint?
3. **README.md's limit about a lie seems to be backward.** It says, as the ticket asked, that a lie told just before a road changes can bring about a reward. But such a lie is true once the road has changed, so it tends to *prevent* one. If ann types `report pub closed` at 08:14, no reward is posted at 08:15, and nobody is paid for that flood. What brings one about is the truth. With the voice holding the dry road as closed, ann's `report pub open` at 08:14 got a reward posted, and `report pub closed` collected its $50. Should README.md say that instead? It's left in the owner's words.
4. **A driver can erase their own journey.** After `drive farm`, `report v open` and `retract v`, `why v` lists only the survey. The ticket's case 4 asks for this, but NOTES.md still says that every finished journey is evidence, whether or not the driver wants it to be.
5. **A restart resets the limit on sign-ups.** One address was given 20 names, was refused more, and was given another 20 straight after a restart. NOTES.md says 20 an hour. It only matters if the server restarts often, but each name is a witness and none expires.

The owner has already accepted that spare names dilute a reward. It's as README.md says: 51 sharers got $0 each.

## 2027-01-07, at 0cc2ea2
**No bug found.** This looked where the review above didn't, and its five questions still stand.

### Tried, on the built server
- The answers that are only tested, against each other and the rules, in about 8,500 looks at one random game. The radio's news added up to what `why` and `rewards` said, and `look`, `stranded`, the splashes on `map` and the length of each route agreed. So did the answers to about 900 `ford`s (some by a poor or cut-off driver), 650 reports, 650 `retract`s and 33 `job`s.
- Twelve worlds from the three earlier saved formats, each killed in mid-game with motorists in the lake. Each opened with the same `look`, `why`, `stranded` and `scores`, and played on.
- The hour of silence, with the radio on and off. The connection closed after 3,600 s, counted from the last command. An hour at 10 ms a minute left the server at about 6 MB of memory, and its data under 6 MB.
- The data folder moved, removed, or replaced by a copy while in use, and writes that fail and later work again. Each change was refused with "nothing happened", and none was confirmed and then lost.
- A line typed a byte at a time between items of news, a line cut off by a hang-up, a player who never reads, the right key after 1,500 wrong ones, sign-ups from IPv4-mapped addresses, a port in use, odd values of `--data`, and signals.
- 2,000 and 10,000 drivers, connected at once and running deliveries. With 2,000, the clock kept nine tenths of its speed.

### For the owner to decide
1. **Old news can fill a small server, and stop the world.** Each name keeps its last 50 private notices for good, though news from before a login is never shown. With `STET_MEMORY=48M` (as in test/flood.py), drivers signed up, ran a few deliveries and left, 130 at a time. At about 6,700 names, with 330,000 notices on file, sign-ups were refused with "The server can't save right now", and the clock stopped. It was still stopped ten minutes later, with one player connected, whose reports were still accepted and who wasn't told. A restart set it going, and nothing was lost. NOTES.md allows the world to stand still while it can't be saved, and the log does say why, but README.md promises room for 10,000 names. Should it say how much memory that takes, or should old notices go?
2. **A tow at the water's edge loses the driver's place in the journey.** At the Island, with the voice believing in the flooded Valley Road, type `go tower` and then `tow`. Once the winch is free, `ford` answers "Ford to where?" and `continue` answers "You aren't at the water's edge.", though the van hasn't moved. `ford orchard` works, but ends the guidance without a word, so the van stays at the Orchard while any tip runs out. The water's edge is just where a driver finds motorists to tow. Should the van still be at the edge afterward?
3. **A full valley that's all playing is much slower than README.md's figure for 2,000.** With about 9,900 connected, the clock made 26 minutes in 200 s, and a report waited 5 to 14 s for its answer. `look` stayed quick, and no command failed. The players ran on the server's own four cores.
4. **The limit on open files also caps connections.** NOTES.md gives only one for each 320 KB of memory. With 24 GB, the valley was full at 9,936 connections when allowed 20,000 files, and at about 450 when allowed 1,024. Should NOTES.md say so?
