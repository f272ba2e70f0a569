#!/usr/bin/env python3
# Opens a world that has saved news, and is from before warnings and tows that keep the van's edge.
#
# In old_tow.zip it's minute 10. Ann stopped at the edge of Valley Road on her way to the Tower, and
# is towing until 17. Bo reaches the Farm from the Village at 12, and cy has just reported that road
# closed, which would now be a warning.
import asyncio
import os
import zipfile

from client import ask, connect, with_server


async def log_in_when_free(login):
    driver = await connect(0)
    await ask(driver, login, "Welcome back")
    while "min to go" in await ask(driver, "look", "08:"):
        await asyncio.sleep(0.1)
    return driver


async def main():
    bo = await log_in_when_free("login bo 3ab8897ab1b0894694d9e96a1875a200")
    line = await ask(bo, "why village", "cy reported it closed")
    assert "(trust 35: 0 borne out, 1 contradicted)" in line, line

    ann = await log_in_when_free("login ann ba3115b309c28e6efff57c59f8ce381a")
    await ask(ann, "ford", "Ford to where?")
    await ask(ann, "drive village", "You reach the Village.")


with zipfile.ZipFile(os.path.join(os.path.dirname(__file__), "old_tow.zip")) as archive:
    archive.extractall()
with_server([], main)
