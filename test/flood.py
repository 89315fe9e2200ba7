#!/usr/bin/env python3
# Floods the built server from many addresses at once, which a simulated scene can't do, since all
# of its clients share one. The test runner sets PROGRAM and PORT.
import asyncio
import os
import re
import socket
import subprocess
import sys

PROGRAM, PORT = os.environ["PROGRAM"], int(os.environ["PORT"])
FLOODERS, LINES, BEATS = 200, 2, 64
LONGEST_WRITE = "write 1" + " F#4" * BEATS  # no line makes a longer announcement


class Visitor:
    async def enter(self, name, address):
        self.name, self.received = name, bytearray()
        reader, self.writer = await asyncio.open_connection(
            "127.0.0.1", PORT, local_addr=(address, 0)
        )
        self.listening = asyncio.create_task(self.listen(reader))
        self.say(f"{name}\njoin alto")
        await self.hear(f"* {name} joins")
        return self

    async def listen(self, reader):
        while chunk := await reader.read(1 << 20):
            self.received += chunk

    def say(self, line):
        self.writer.write(f"{line}\n".encode())

    async def hear(self, text, times=1):
        while self.received.count(text.encode()) < times:
            assert not self.listening.done(), f"{self.name} was cut off: {self.received[-80:]}"
            await asyncio.sleep(0.1)

    def heard_between(self, first, last):
        return self.received.partition(first.encode())[2].partition(last.encode())[0].decode()


async def flood():
    leader = await Visitor().enter("leader", "127.0.0.1")
    leader.say(f"key G major\nbeats {BEATS}")
    await leader.hear(f", {BEATS} beats")
    flooders = await asyncio.gather(
        *(Visitor().enter(f"v{i}", f"127.0.0.{i + 2}") for i in range(FLOODERS))
    )

    first, last = "* leader prefers open 1.", "* leader prefers open 2."
    leader.say("prefer open 1")
    await leader.hear(first)
    for flooder in flooders:
        flooder.say("\n".join([LONGEST_WRITE] * LINES))
    await leader.hear(" writes ", times=FLOODERS * LINES)
    leader.say("prefer open 2")
    await leader.hear(last)

    heard = leader.heard_between(first, last)
    for flooder in flooders:
        await flooder.hear(last)
        assert flooder.heard_between(first, last) == heard, f"{flooder.name} heard something else"
        assert heard.count(f"* {flooder.name} writes ") == LINES

    # The song went on all the while, and no beat is missing.
    beats = [int(v) * BEATS + int(b) for v, b in re.findall(r"^(\d+)\.(\d\d) ", heard, re.M)]
    assert len(beats) > 1 and beats == list(range(beats[0], beats[-1] + 1)), beats


try:
    socket.create_server(("127.0.0.2", 0)).close()
except OSError:
    with open(os.environ["SKIP_FILE"], "w") as reason:
        reason.write("this machine has only one loopback address")
    sys.exit()

command = [PROGRAM, "--listen", f"127.0.0.1:{PORT}", "--beat", "100ms"]
with subprocess.Popen(command, stdout=subprocess.PIPE) as server:
    try:
        assert server.stdout.readline().startswith(b"listening"), "the server didn't start"
        asyncio.run(asyncio.wait_for(flood(), 180))
    finally:
        server.kill()
