# Notes

## Open questions
- **Is a witness a name or a person?** The spec doesn't say, and here it's a name with a secret key. Someone who signs up twice is two witnesses. Sign-ups are limited for each address, which slows that down but doesn't stop it.
- **Is the outdated map evidence?** Here it is: the voice was given an old survey, and counts it as one faint witness that never fades.
- **Are the motorists witnesses?** They only go where the voice sends them, so here the whole crowd counts as one witness. Otherwise they'd outvote every player.

## Rules that must always hold
1. The voice never peeks. What it believes depends only on the evidence that it has received, and on the time.
2. The route that it gives me is a shortest one on the map that it believes, and it only says that there's none when there's none.
3. However often I repeat a report, I count as one witness.
4. When I ask why, I'm shown the evidence that the voice really decides by.
5. A tow or a delivery is paid once, to one driver, and I never owe money.
6. Nobody drives or reports under my name without my key, and what the server has confirmed survives a crash.
