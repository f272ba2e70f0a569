# What the scripts that play against the built server share. The test runner sets PROGRAM and PORT.
import asyncio
import contextlib
import os
import socket
import subprocess
import sys

MAX_DRIVERS = 10_000
AT_ONCE = 200
MAX_SILENT_SECONDS = 60
PORT = int(os.environ["PORT"])


async def connect(number):
    # Sign-ups are limited for each address, so each driver has a loopback address of their own.
    source = f"127.1.{number // 250}.{number % 250 + 1}"
    return await asyncio.open_connection("127.0.0.1", PORT, local_addr=(source, 0))


# Sends a line, and returns the first reply that contains `wanted`. It fails if the connection
# closes, if the server has trouble saving, or after the silence that a stopped clock would bring.
async def ask(connection, line, wanted):
    reader, writer = connection
    writer.write(f"{line}\n".encode())
    while True:
        async with asyncio.timeout(MAX_SILENT_SECONDS):
            reply = (await reader.readline()).decode()
        assert reply, f"{line!r} never got {wanted!r}"
        assert "The server" not in reply, f"{line!r} got {reply!r}"
        if wanted in reply:
            return reply


# Has each driver sign up with a name of the greatest length, `ask` each of `steps`, and leave.
# It leaves room for one more, who is number 0.
async def fill_valley(steps, drivers=MAX_DRIVERS):
    async def take_turns(numbers):
        for number in numbers:
            connection = await connect(number)
            await ask(connection, f"new d{number:015}", "Welcome,")
            for line, wanted in steps:
                await ask(connection, line, wanted)
            connection[1].close()

    await asyncio.gather(*(take_turns(range(1 + i, drivers, AT_ONCE)) for i in range(AT_ONCE)))


# `why` lists twelve witnesses, and sums up the rest. The motorists may be among them.
async def count_witnesses(connection, places):
    rest = await ask(connection, f"why {places}", "more, taken together")
    return 12 + int(rest.split()[1])


# Starts the built server with these options, and kills it at the end of the `with` block.
@contextlib.contextmanager
def running_server(options, log=None):
    command = [os.environ["PROGRAM"], "--listen", f"127.0.0.1:{PORT}", *options]
    server = subprocess.Popen(command, stdout=subprocess.PIPE, stderr=log)
    try:
        assert server.stdout.readline(), "the server didn't start"
        yield server
    finally:
        server.kill()


# Runs the coroutine `scene` against a server with these options, which then has to stop cleanly.
def with_server(options, scene, max_seconds=300):
    try:
        socket.create_server(("127.1.0.1", 0)).close()
    except OSError:
        with open(os.environ["SKIP_FILE"], "w") as file:
            file.write("this machine has only one loopback address")
        sys.exit(0)

    with running_server(options) as server:
        result = asyncio.run(asyncio.wait_for(scene(), max_seconds))
        server.terminate()
        assert server.wait(30) == 0, "the server didn't stop cleanly"
        return result
