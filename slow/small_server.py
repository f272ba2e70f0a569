#!/usr/bin/env python3
# Has a whole valley sign up on a server with little memory, make some trips and leave, and checks
# that they all get in and that the clock still runs. It takes a few minutes. Start it in an empty
# folder, with the built program's path in PROGRAM and a free port in PORT.
import asyncio
import os
import sys
import time

sys.path.insert(0, os.path.join(os.path.dirname(__file__), "../test"))
from client import MAX_DRIVERS, ask, connect, with_server

AT_ONCE = 100
TRIPS = 25


async def visit(number):
    connection = await connect(number)
    await ask(connection, f"new d{number}", "Welcome,")
    await ask(connection, "radio off", "The radio is off.")
    for trip in range(TRIPS):
        place = "village" if trip % 2 else "farm"
        await ask(connection, f"go {place}", "You have reached your destination")
    connection[1].close()


async def main():
    began = time.monotonic()
    stayer = await connect(0)
    await ask(stayer, "new stayer", "Welcome,")
    for first in range(1, MAX_DRIVERS, AT_ONCE):
        numbers = range(first, min(first + AT_ONCE, MAX_DRIVERS))
        await asyncio.gather(*(visit(number) for number in numbers))

    await ask(stayer, "drive farm", "You reach the Farm.")
    print(f"{MAX_DRIVERS} drivers got in, in {time.monotonic() - began:.0f} s")


os.environ["STET_MEMORY"] = "48M"
with_server(["--minute", "10ms"], main, max_seconds=1800)
