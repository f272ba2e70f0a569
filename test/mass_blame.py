#!/usr/bin/env python3
# Has a full valley vouch for a flooded road, and checks that the world keeps up while motorists go
# in on their word, and that the complaint contradicts them all.
import asyncio
import time

from client import AT_ONCE, MAX_DRIVERS, ask, connect, with_server

# It should take about 3 s for a motorist to go in and complain.
MAX_SECONDS = 30


async def wait_for_flood():
    watcher = await connect(0)
    login = await ask(watcher, "new watcher", "login watcher")

    # Low Street floods at 08:15, and by 08:21 nobody is left on it to bear a report out.
    while (await ask(watcher, "look", "at the Village."))[:5] < "08:21":
        await asyncio.sleep(0.05)
    return login


async def vouch(numbers):
    for number in numbers:
        connection = await connect(number)
        await ask(connection, f"new d{number:015}", "Welcome,")
        await ask(connection, "report pub open", "Thank you")
        connection[1].close()


async def fill_valley():
    await asyncio.gather(*(vouch(range(1 + i, MAX_DRIVERS, AT_ONCE)) for i in range(AT_ONCE)))


async def weightiest_witness(watcher):
    line = await ask(watcher, "why pub", "reported it open")
    await ask(watcher, "", "in all")
    return line


async def watch(login):
    watcher = await connect(0)
    await ask(watcher, login, "Welcome back")
    began = time.monotonic()
    while "(trust 35: 0 borne out, 1 contradicted)" not in await weightiest_witness(watcher):
        assert time.monotonic() - began < MAX_SECONDS
        await asyncio.sleep(0.2)
    print(f"the verdicts came after {time.monotonic() - began:.1f} s")


login = with_server(["--minute", "100ms"], wait_for_flood)
with_server(["--minute", "1h"], fill_valley)
with_server(["--minute", "100ms"], lambda: watch(login))
