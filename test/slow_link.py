#!/usr/bin/env python3
# Has 200 addresses repeat a long write at the usual tempo, while one listener reads only 16,000
# bytes a second. The test runner sets PROGRAM and PORT.
import asyncio
import os
import re
import socket
import subprocess
import sys
import time

PROGRAM, PORT = os.environ["PROGRAM"], int(os.environ["PORT"])
FLOODERS, SECONDS, LINK_SPEED = 200, 20, 16_000
WRITE = b"write 1" + b" C3" * 64 + b"\n"


async def enter(name, address):
    reader, writer = await asyncio.open_connection(
        "127.0.0.1", PORT, local_addr=(address, 0), limit=1 << 22
    )
    writer.write(f"{name}\njoin bass\n".encode())
    await reader.readuntil(f"* {name} joins".encode())
    return reader, writer


# Notes when each beat's line has been read. At a speed, lines are read no faster than that.
async def listen(reader, lines, beats, speed=None):
    carried_at = time.monotonic()
    while line := await reader.readline():
        if speed:
            carried_at = max(carried_at, time.monotonic()) + len(line) / speed
            await asyncio.sleep(carried_at - time.monotonic() - 0.005)
        lines.append(line)
        if label := re.match(rb"\d+\.\d\d ", line):
            beats[label[0]] = time.monotonic()


async def ignore(reader):
    while await reader.read(1 << 20):
        pass


async def flood():
    heard, heard_at, sung_at = [], {}, {}
    ann, ann_writer = await enter("ann", "127.0.0.1")
    ann_writer.write(b"beats 64\n")
    cy, cy_writer = await enter("cy", "127.0.0.2")
    listeners = [
        asyncio.create_task(listen(ann, heard, heard_at, LINK_SPEED)),
        asyncio.create_task(listen(cy, [], sung_at)),
    ]

    flooders = await asyncio.gather(*(enter(f"v{i}", f"127.0.0.{i + 3}") for i in range(FLOODERS)))
    readers = [asyncio.create_task(ignore(reader)) for reader, _ in flooders]
    for _, writer in flooders:
        writer.write(WRITE * 40)
    await asyncio.sleep(SECONDS)
    due = dict(sung_at)
    await asyncio.sleep(3)

    assert not any(task.done() for task in listeners + readers), "someone was cut off"
    assert len(due) >= SECONDS
    for label, sung in due.items():
        assert label in heard_at, f"ann is still waiting for beat {label}"
        assert heard_at[label] - sung <= 3, f"beat {label} was {heard_at[label] - sung:.1f} s late"

    writes = [line.decode() for line in heard if b" writes " in line]
    assert len(writes) > FLOODERS and all(line.count("◣FA  C3") == 64 for line in writes)


try:
    socket.create_server(("127.0.0.2", 0)).close()
except OSError:
    with open(os.environ["SKIP_FILE"], "w") as reason:
        reason.write("this machine has only one loopback address")
    sys.exit()

with subprocess.Popen([PROGRAM, "--listen", f"127.0.0.1:{PORT}"], stdout=subprocess.PIPE) as server:
    try:
        assert server.stdout.readline().startswith(b"listening"), "the server didn't start"
        asyncio.run(asyncio.wait_for(flood(), 180))
    finally:
        server.kill()
