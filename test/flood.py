#!/usr/bin/env python3
# Floods the built server with strangers who ask for help and never read the replies, and checks
# that they can't use up its memory at a player's expense. The test runner sets PROGRAM and PORT.
import contextlib
import os
import socket
import subprocess
import time

STRANGERS = 900
PORT = int(os.environ["PORT"])


def ask(player, line, wanted):
    player.write(f"{line}\n")
    player.flush()
    while True:
        reply = player.readline()
        assert reply, f"the player was cut off at {line!r}"
        assert "The server" not in reply, reply
        if wanted in reply:
            return


def join_flood():
    stranger = socket.socket()
    stranger.setsockopt(socket.SOL_SOCKET, socket.SO_RCVBUF, 1024)
    stranger.connect(("127.0.0.1", PORT))
    stranger.setblocking(False)
    return stranger


def main():
    player = socket.create_connection(("127.0.0.1", PORT), timeout=60).makefile("rw")
    ask(player, "new ann", "Welcome,")
    strangers = [join_flood() for _ in range(STRANGERS)]
    for _ in range(10):
        for stranger in strangers:
            with contextlib.suppress(OSError):  # It was turned away, or the server isn't reading.
                stranger.send(b"help\n" * 6000)
        time.sleep(0.3)
        ask(player, "report farm open", "Thank you")


command = [os.environ["PROGRAM"], "--listen", f"127.0.0.1:{PORT}"]
with open("server.log", "w") as log:
    server = subprocess.Popen(
        command, stdout=subprocess.PIPE, stderr=log, env={**os.environ, "STET_MEMORY": "48M"}
    )
try:
    assert server.stdout.readline(), "the server didn't start"
    main()
finally:
    server.kill()

with open("server.log") as log:
    stopped = [line for line in log if line.startswith("task stopped")]
assert not stopped, f"memory ran out {len(stopped)} times: {stopped[0]}"
