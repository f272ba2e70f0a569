#!/usr/bin/env python3
# Fills the built server with drivers, each of whom reports on the same road, and checks that it
# counts each once and that its clock still runs. The test runner sets PROGRAM and PORT.
import sys
import time

from client import MAX_DRIVERS, ask, connect, count_witnesses, fill_valley, with_server

DRIVERS = int(sys.argv[1]) if len(sys.argv) > 1 else 1_000


async def main():
    began = time.monotonic()
    watcher = await connect(0)
    await ask(watcher, "new watcher", "Welcome,")
    report = ("report farm open", "Thank you")
    await fill_valley([report, report, ("drive boatyard", "You ")], DRIVERS)
    print(f"{DRIVERS} drivers played in {time.monotonic() - began:.1f} s")

    witnesses = await count_witnesses(watcher, "village farm")
    assert witnesses in (DRIVERS - 1, DRIVERS), witnesses  # The motorists may be one more.
    await ask(await connect(DRIVERS), "new late", "no room" if DRIVERS == MAX_DRIVERS else "Welcome,")

    for line, wanted in [("scores", " 10. "), ("map", "[YOU]"), ("route tower", "VOICE: "),
                         ("drive farm", "You reach")]:
        began = time.monotonic()
        await ask(watcher, line, wanted)
        print(f"{line}: {time.monotonic() - began:.3f} s")


with_server([], main)
