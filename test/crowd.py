#!/usr/bin/env python3
# Fills the built server with drivers, each of whom reports on the same road, and checks that it
# counts each once and that its clock still runs. The test runner sets PROGRAM and PORT.
import asyncio
import sys
import time

from client import AT_ONCE, MAX_DRIVERS, ask, connect, with_server

DRIVERS = int(sys.argv[1]) if len(sys.argv) > 1 else 1_000


async def play(numbers):
    for number in numbers:
        connection = await connect(number)
        await ask(connection, f"new d{number}", "Welcome,")
        for _ in range(2):
            await ask(connection, "report farm open", "Thank you")
        await ask(connection, "drive boatyard", "You ")
        connection[1].close()


async def main():
    began = time.monotonic()
    watcher = await connect(0)
    await ask(watcher, "new watcher", "Welcome,")
    await asyncio.gather(*(play(range(1 + i, DRIVERS, AT_ONCE)) for i in range(AT_ONCE)))
    print(f"{DRIVERS} drivers played in {time.monotonic() - began:.1f} s")

    # Twelve witnesses are listed, and the motorists may or may not be among the rest.
    rest = await ask(watcher, "why village farm", "more, taken together")
    assert int(rest.split()[1]) + 12 in (DRIVERS - 1, DRIVERS), rest
    await ask(await connect(DRIVERS), "new late", "no room" if DRIVERS == MAX_DRIVERS else "Welcome,")

    for line, wanted in [("scores", " 10. "), ("map", "[YOU]"), ("route tower", "VOICE: "),
                         ("drive farm", "You reach")]:
        began = time.monotonic()
        await ask(watcher, line, wanted)
        print(f"{line}: {time.monotonic() - began:.3f} s")


with_server([], main)
