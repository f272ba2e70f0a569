#!/usr/bin/env python3
# Fills the built server with drivers, each of whom reports on the same road, and checks that it
# counts each once and that its clock still runs. The test runner sets PROGRAM and PORT.
import asyncio
import os
import socket
import subprocess
import sys
import time

MAX_DRIVERS = 10_000
DRIVERS = int(sys.argv[1]) if len(sys.argv) > 1 else 1_000
AT_ONCE = 200
PORT = int(os.environ["PORT"])


async def connect(number):
    # Sign-ups are limited for each address, so each driver has a loopback address of their own.
    source = f"127.1.{number // 250}.{number % 250 + 1}"
    return await asyncio.open_connection("127.0.0.1", PORT, local_addr=(source, 0))


async def ask(connection, line, wanted):
    reader, writer = connection
    writer.write(f"{line}\n".encode())
    while True:
        reply = (await reader.readline()).decode()
        assert reply, f"{line!r} never got {wanted!r}"
        if wanted in reply:
            return reply


async def play(numbers):
    for number in numbers:
        connection = await connect(number)
        await ask(connection, f"new d{number}", "Welcome,")
        for _ in range(2):
            await ask(connection, "report farm open", "Thank you")
        await ask(connection, "drive boatyard", "You ")
        connection[1].close()


async def main():
    began = time.monotonic()
    watcher = await connect(0)
    await ask(watcher, "new watcher", "Welcome,")
    await asyncio.gather(*(play(range(1 + i, DRIVERS, AT_ONCE)) for i in range(AT_ONCE)))
    print(f"{DRIVERS} drivers played in {time.monotonic() - began:.1f} s")

    # Twelve witnesses are listed, and the motorists may or may not be among the rest.
    rest = await ask(watcher, "why village farm", "more, taken together")
    assert int(rest.split()[1]) + 12 in (DRIVERS - 1, DRIVERS), rest
    await ask(await connect(DRIVERS), "new late", "no room" if DRIVERS == MAX_DRIVERS else "Welcome,")

    for line, wanted in [("scores", " 10. "), ("map", "[YOU]"), ("route tower", "VOICE: "),
                         ("drive farm", "You reach")]:
        began = time.monotonic()
        await ask(watcher, line, wanted)
        print(f"{line}: {time.monotonic() - began:.3f} s")


try:
    socket.create_server(("127.1.0.1", 0)).close()
except OSError:
    with open(os.environ["SKIP_FILE"], "w") as file:
        file.write("this machine has only one loopback address")
    sys.exit(0)

command = [os.environ["PROGRAM"], "--listen", f"127.0.0.1:{PORT}"]
server = subprocess.Popen(command, stdout=subprocess.PIPE)
try:
    assert server.stdout.readline(), "the server didn't start"
    asyncio.run(asyncio.wait_for(main(), 300))
    server.terminate()
    assert server.wait(30) == 0, "the server didn't stop cleanly"
finally:
    server.kill()
