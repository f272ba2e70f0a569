#!/usr/bin/env python3
# Floods the built server with strangers who ask for help and never read the replies, and checks
# that they can't use up its memory at a player's expense. The test runner sets PROGRAM and PORT.
import asyncio
import contextlib
import os
import socket

from client import PORT, ask, running_server

STRANGERS = 900


def join_flood():
    stranger = socket.socket()
    stranger.setsockopt(socket.SOL_SOCKET, socket.SO_RCVBUF, 1024)
    stranger.connect(("127.0.0.1", PORT))
    stranger.setblocking(False)
    return stranger


async def main():
    player = await asyncio.open_connection("127.0.0.1", PORT)
    await ask(player, "new ann", "Welcome,")
    strangers = [join_flood() for _ in range(STRANGERS)]
    for _ in range(10):
        for stranger in strangers:
            with contextlib.suppress(OSError):  # It was turned away, or the server isn't reading.
                stranger.send(b"help\n" * 6000)
        await asyncio.sleep(0.3)
        await ask(player, "report farm open", "Thank you")


os.environ["STET_MEMORY"] = "48M"
with open("server.log", "w") as log, running_server([], log):
    asyncio.run(main())

with open("server.log") as log:
    stopped = [line for line in log if line.startswith("task stopped")]
assert not stopped, f"memory ran out {len(stopped)} times: {stopped[0]}"
