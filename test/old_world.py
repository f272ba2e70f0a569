#!/usr/bin/env python3
# Opens a world that was saved before splashes were noted, with a motorist already in the lake.
#
# In old_world.zip it's minute 13, and three drivers are at the Pub. Ann reported chapel-pub open at
# 6. Mr Mbeki has just gone in there, and since then bo has reported it open, and cy closed.
# Ann and bo each have a trust of 55 from the drive to the Pub, and cy has 50.
import os
import zipfile

from client import ask, connect, with_server

LOGIN = "login ann 03065fd32de96d74a7578c24faadf9f7"


async def reverse_and_tow():
    ann = await connect(0)
    await ask(ann, LOGIN, "Welcome back")
    await ask(ann, "report chapel closed", "Thank you")
    await ask(ann, "tow", "You hook up Mr Mbeki")
    await ask(ann, "why chapel", "There is no road between the Chapel and the Pub")
    lines = [(await ask(ann, "", "")).strip() for _ in range(4)]
    assert lines == [
        "+55  bo reported it open 0 min ago (trust 55: 1 borne out, 0 contradicted)",
        "-55  cy reported it closed 0 min ago (trust 55: 1 borne out, 0 contradicted)",
        "-40  ann reported it closed 0 min ago (trust 40: 1 borne out, 1 contradicted)",
        "-30  the motorists sank on it 0 min ago (one witness, trust 30)",
    ], lines

    # Valley Road is under water and the voice believes in it, but it flooded before rewards began.
    await ask(ann, "why orchard island", "There is a road")
    await ask(ann, "rewards", "The county has no rewards on offer.")


async def wait_for_first_reward():
    notice = await ask(await connect(0), LOGIN, "COUNTY: ")
    assert "village-pub has flooded." in notice, notice


async def retract_old_report():
    ann = await connect(0)
    await ask(ann, LOGIN, "Welcome back")
    await ask(ann, "retract chapel", "VOICE: Withdrawn. I have chapel-pub as open.")
    await ask(ann, "why chapel", "There is a road between the Chapel and the Pub")
    lines = [(await ask(ann, "", "")).strip() for _ in range(3)]
    assert lines == [
        "+55  bo reported it open 0 min ago (trust 55: 1 borne out, 0 contradicted)",
        "-50  cy reported it closed 0 min ago (trust 50: 0 borne out, 0 contradicted)",
        "0  my survey of 1961 shows nothing there",
    ], lines
    await ask(ann, "tow", "Your evidence on chapel-pub was contradicted. My trust in you is 40.")


with zipfile.ZipFile(os.path.join(os.path.dirname(__file__), "old_world.zip")) as archive:
    archive.extractall()
    archive.extractall("again")
with_server(["--minute", "1h"], reverse_and_tow)
with_server(["--minute", "2s"], wait_for_first_reward)
with_server(["--minute", "1h", "--data", "again/data"], retract_old_report)
