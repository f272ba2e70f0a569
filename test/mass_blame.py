#!/usr/bin/env python3
# Has a full valley vouch for a flooded road, and checks that the world keeps up while motorists go
# in on their word, and that the complaint contradicts them all.
import asyncio
import time

from client import ask, connect, fill_valley, with_server

# It should take about 3 s for a motorist to go in and complain.
MAX_SECONDS = 30


async def wait_for_flood():
    watcher = await connect(0)
    login = await ask(watcher, "new watcher", "login watcher")

    # Low Street floods at 08:15, and by 08:21 nobody is left on it to bear a report out.
    while (await ask(watcher, "look", "at the Village."))[:5] < "08:21":
        await asyncio.sleep(0.05)
    return login


async def weightiest_witness(watcher):
    line = await ask(watcher, "why pub", "reported it open")
    await ask(watcher, "", "in all")
    return line


async def watch(login):
    watcher = await connect(0)
    await ask(watcher, login, "Welcome back")
    began = time.monotonic()
    while "(trust 35: 0 borne out, 1 contradicted)" not in await weightiest_witness(watcher):
        assert time.monotonic() - began < MAX_SECONDS
        await asyncio.sleep(0.2)
    print(f"the verdicts came after {time.monotonic() - began:.1f} s")


login = with_server(["--minute", "100ms"], wait_for_flood)
with_server(["--minute", "1h"], lambda: fill_valley([("report pub open", "Thank you")]))
with_server(["--minute", "100ms"], lambda: watch(login))
