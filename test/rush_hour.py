#!/usr/bin/env python3
# Sends a full valley down the same two roads in the same minute, under guidance, and checks that
# the world keeps up. No command is answered while a minute is being worked out.
import asyncio
import time

from client import AT_ONCE, MAX_DRIVERS, ask, connect, with_server

# The journey should take about 2 s. It takes a minute if each arrival weighs all the evidence.
MAX_SECONDS = 15


async def set_off(numbers):
    for number in numbers:
        connection = await connect(number)
        await ask(connection, f"new d{number}", "Welcome,")
        await ask(connection, "go mill", "You set off for the Pub")
        connection[1].close()


async def fill_valley():
    await asyncio.gather(*(set_off(range(1 + i, MAX_DRIVERS, AT_ONCE)) for i in range(AT_ONCE)))
    watcher = await connect(0)
    login = await ask(watcher, "new watcher", "login watcher")
    await ask(watcher, "", "Welcome,")
    return login


async def watch(login):
    began = time.monotonic()
    watcher = await connect(0)
    await ask(watcher, login, "Welcome back")
    while (await ask(watcher, "look", "at the Village."))[:5] < "08:10":
        await asyncio.sleep(0.05)
    seconds = time.monotonic() - began

    # Twelve witnesses are listed, and the motorists may or may not be among the rest.
    rest = await ask(watcher, "why pub mill", "more, taken together")
    assert int(rest.split()[1]) + 12 in (MAX_DRIVERS - 1, MAX_DRIVERS), rest
    print(f"ten minutes of the game took {seconds:.1f} s")
    assert seconds < MAX_SECONDS


login = with_server(["--minute", "1h"], fill_valley)
with_server(["--minute", "100ms"], lambda: watch(login))
