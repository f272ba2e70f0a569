# What the scripts that play many drivers share. The test runner sets PROGRAM and PORT.
import asyncio
import os
import socket
import subprocess
import sys

MAX_DRIVERS = 10_000
AT_ONCE = 200
PORT = int(os.environ["PORT"])


async def connect(number):
    # Sign-ups are limited for each address, so each driver has a loopback address of their own.
    source = f"127.1.{number // 250}.{number % 250 + 1}"
    return await asyncio.open_connection("127.0.0.1", PORT, local_addr=(source, 0))


async def ask(connection, line, wanted):
    reader, writer = connection
    writer.write(f"{line}\n".encode())
    while True:
        reply = (await reader.readline()).decode()
        assert reply, f"{line!r} never got {wanted!r}"
        if wanted in reply:
            return reply


# Starts the built server with these options, runs the coroutine `scene`, and stops the server.
def with_server(options, scene, max_seconds=300):
    try:
        socket.create_server(("127.1.0.1", 0)).close()
    except OSError:
        with open(os.environ["SKIP_FILE"], "w") as file:
            file.write("this machine has only one loopback address")
        sys.exit(0)

    command = [os.environ["PROGRAM"], "--listen", f"127.0.0.1:{PORT}", *options]
    server = subprocess.Popen(command, stdout=subprocess.PIPE)
    try:
        assert server.stdout.readline(), "the server didn't start"
        result = asyncio.run(asyncio.wait_for(scene(), max_seconds))
        server.terminate()
        assert server.wait(30) == 0, "the server didn't stop cleanly"
        return result
    finally:
        server.kill()
