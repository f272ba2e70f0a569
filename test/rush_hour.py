#!/usr/bin/env python3
# Sends a full valley down the same two roads in the same minute, under guidance, and checks that
# the world keeps up. No command is answered while a minute is being worked out.
import asyncio
import time

from client import MAX_DRIVERS, ask, connect, count_witnesses, fill_valley, with_server

# The journey should take about 2 s. It takes a minute if each arrival weighs all the evidence.
MAX_SECONDS = 15


async def set_off():
    await fill_valley([("go mill", "You set off for the Pub")])
    watcher = await connect(0)
    login = await ask(watcher, "new watcher", "login watcher")
    await ask(watcher, "", "Welcome,")
    return login


async def watch(login):
    began = time.monotonic()
    watcher = await connect(0)
    await ask(watcher, login, "Welcome back")
    while (await ask(watcher, "look", "at the Village."))[:5] < "08:10":
        await asyncio.sleep(0.05)
    seconds = time.monotonic() - began

    witnesses = await count_witnesses(watcher, "pub mill")
    assert witnesses in (MAX_DRIVERS - 1, MAX_DRIVERS), witnesses  # The motorists may be one more.
    print(f"ten minutes of the game took {seconds:.1f} s")
    assert seconds < MAX_SECONDS


login = with_server(["--minute", "1h"], set_off)
with_server(["--minute", "100ms"], lambda: watch(login))
