#!/usr/bin/env python3
# Has a full valley report one flood, and checks that the world keeps up while they all share its
# reward, and that it comes to nothing each.
import time

from client import MAX_DRIVERS, ask, connect, count_witnesses, fill_valley, with_server

# The next minute comes 3 s after the server starts, and should take a small part of a second.
MAX_SECONDS = 15


async def wait_for_flood():
    watcher = await connect(0)
    login = await ask(watcher, "new watcher", "login watcher")
    await ask(watcher, "", "COUNTY: village-pub has flooded.")
    return login


async def report_flood(login):
    await fill_valley([("report pub closed", "Thank you")])
    watcher = await connect(0)
    await ask(watcher, login, "There's a reward for `report pub closed`.")
    await ask(watcher, "rewards", "  village-pub       flooded ")
    await ask(watcher, "report pub closed", "Thank you")

    # The last of them has second thoughts, and then third ones.
    before = await count_witnesses(watcher, "pub")
    await ask(watcher, "retract pub", "Withdrawn. I have village-pub as closed.")
    after = await count_witnesses(watcher, "pub")
    print(f"a retraction left {after} of {before} witnesses")
    assert after == before - 1
    await ask(watcher, "report pub closed", "Thank you")


async def watch(login):
    began = time.monotonic()
    watcher = await connect(0)
    ending = await ask(watcher, login, "COUNTY: The reward for village-pub")
    seconds = time.monotonic() - began
    assert ending.endswith(f"is shared by {MAX_DRIVERS} drivers.\n"), ending
    await ask(watcher, "rewards", "The county has no rewards on offer.")
    richest = await ask(watcher, "scores", "  1. ")
    assert " $30 " in richest, richest
    print(f"the reward was settled after {seconds:.2f} s")
    assert seconds < MAX_SECONDS


login = with_server(["--minute", "200ms"], wait_for_flood)
with_server(["--minute", "1h"], lambda: report_flood(login))
with_server(["--minute", "3s"], lambda: watch(login))
