#!/usr/bin/env python3
# Has a full valley report one flood, and checks that the world keeps up while they all share its
# reward, and that it comes to nothing each.
import asyncio
import time

from client import AT_ONCE, MAX_DRIVERS, ask, connect, with_server

# The next minute comes 3 s after the server starts, and should take a small part of a second.
MAX_SECONDS = 15


async def wait_for_flood():
    watcher = await connect(0)
    login = await ask(watcher, "new watcher", "login watcher")
    await ask(watcher, "", "COUNTY: village-pub has flooded.")
    return login


async def report(numbers):
    for number in numbers:
        connection = await connect(number)
        await ask(connection, f"new d{number}", "Welcome,")
        await ask(connection, "report pub closed", "Thank you")
        connection[1].close()


# `why` lists twelve, and sums up the rest. The motorists may be among them.
async def count_witnesses(watcher):
    rest = await ask(watcher, "why pub", "more, taken together")
    return 12 + int(rest.split()[1])


async def fill_valley(login):
    await asyncio.gather(*(report(range(1 + i, MAX_DRIVERS, AT_ONCE)) for i in range(AT_ONCE)))
    watcher = await connect(0)
    await ask(watcher, login, "There's a reward for `report pub closed`.")
    await ask(watcher, "rewards", "  village-pub       flooded ")
    await ask(watcher, "report pub closed", "Thank you")

    # The last of them has second thoughts, and then third ones.
    before = await count_witnesses(watcher)
    await ask(watcher, "retract pub", "Withdrawn. I have village-pub as closed.")
    after = await count_witnesses(watcher)
    print(f"a retraction left {after} of {before} witnesses")
    assert after == before - 1
    await ask(watcher, "report pub closed", "Thank you")


async def watch(login):
    began = time.monotonic()
    watcher = await connect(0)
    ending = await ask(watcher, login, "COUNTY: The reward for village-pub")
    seconds = time.monotonic() - began
    assert ending.endswith(f"is shared by {MAX_DRIVERS} drivers.\n"), ending
    await ask(watcher, "rewards", "The county has no rewards on offer.")
    richest = await ask(watcher, "scores", "  1. ")
    assert " $30 " in richest, richest
    print(f"the reward was settled after {seconds:.2f} s")
    assert seconds < MAX_SECONDS


login = with_server(["--minute", "200ms"], wait_for_flood)
with_server(["--minute", "1h"], lambda: fill_valley(login))
with_server(["--minute", "3s"], lambda: watch(login))
