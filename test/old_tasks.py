#!/usr/bin/env python3
# Opens a world from when a tow at the water's edge was a task of its own, with a driver in the
# middle of each kind of task, and checks that each ends as it would have.
#
# In old_tasks.zip it's minute 9, and all five were last at the Island. Ann stopped at the edge of
# Valley Road on her way to the Tower, and bo was parked. Both are towing. Cy is driving to the
# Village, di is fording to the Orchard, and ed has continued into the lake.
import asyncio
import os
import zipfile

from client import ask, connect, with_server

KEYS = {
    "ann": "25018fe0f263a3f16235e10ee452a27b",
    "bo": "d71dfe487a3b4e5c61461eeaa23dac5a",
    "cy": "5e45760e532920c4583e30d75bbb3659",
    "di": "960f93c1810f1cf3641a431000ad5181",
    "ed": "697e0b641179f7fec2a9856581a773b7",
}


async def log_in(name):
    driver = await connect(0)
    await ask(driver, f"login {name} {KEYS[name]}", "Welcome back")
    return driver


async def check_under_way():
    for name, doing in [
        ("ann", "working the winch, with 8 min"),
        ("bo", "working the winch, with 8 min"),
        ("cy", "driving to the Village, with 3 min"),
        ("di", "afloat, bound for the Orchard, with 6 min"),
        ("ed", "sitting on the roof of your van, with 12 min"),
    ]:
        await ask(await log_in(name), "", f"08:09. You're {doing} to go.")


async def log_in_when_free(name, place):
    driver = await log_in(name)
    while "min to go" in (line := await ask(driver, "", "08:")):
        await asyncio.sleep(0.1)
        driver[1].write(b"look\n")
    assert f" at {place}." in line, line
    return driver


async def check_ended():
    await log_in_when_free("cy", "the Village")
    await log_in_when_free("di", "the Orchard")
    await ask(await log_in_when_free("ed", "the Island"), "why orchard", "ed sank on it")
    await ask(await log_in_when_free("bo", "the Island"), "ford", "Ford to where?")
    ann = await log_in_when_free("ann", "the Island")
    await ask(ann, "ford", "churn off toward the Orchard")
    await ask(ann, "", "VOICE: Continue on Ridge Road for 4 km, to the Tower.")


with zipfile.ZipFile(os.path.join(os.path.dirname(__file__), "old_tasks.zip")) as archive:
    archive.extractall()
with_server(["--minute", "1h"], check_under_way)
with_server(["--minute", "500ms"], check_ended)
