#!/usr/bin/env python3
# Plays the first game in README.md, and checks that each line comes as it's shown there.
import os
import re
import socket

from client import MAX_SILENT_SECONDS, PORT, running_server


def without_key(line):
    return re.sub("[0-9a-f]{32}$", "KEY", line)


with open(os.path.join(os.path.dirname(__file__), "../README.md")) as file:
    readme = file.read()
options = re.search(r"tmp/main --listen \S+ (.*)", readme)[1].split()
example = re.search(r"^    CONTINUE INTO THE LAKE\n(    .*\n)+", readme, re.MULTILINE)[0]

with running_server(options):
    player = socket.create_connection(("127.0.0.1", PORT), MAX_SILENT_SECONDS)
    replies = player.makefile()
    for line in example.splitlines(keepends=True):
        shown = line.removeprefix("    ")
        if shown.startswith("> "):
            player.sendall(shown.removeprefix("> ").encode())
        else:
            reply = replies.readline()
            assert without_key(reply) == without_key(shown), f"{shown!r} came as {reply!r}"
    assert replies.read() == "", "the example leaves out its last lines"
