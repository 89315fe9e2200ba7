# What the scripts here share: a way to run the built server, and a client for it. The test runner
# sets PROGRAM, PORT and SKIP_FILE.
import asyncio
import os
import socket
import subprocess
import sys

PROGRAM, PORT = os.environ["PROGRAM"], int(os.environ["PORT"])


def address(number):
    return f"127.0.0.{number + 1}"


def skip_without_many_addresses():
    try:
        socket.create_server((address(1), 0)).close()
    except OSError:
        with open(os.environ["SKIP_FILE"], "w") as reason:
            reason.write("this machine has only one loopback address")
        sys.exit()


# Plays the scene against a new server, and then stops that. Returns its exit code.
def run(scene, beat="1s", stop=subprocess.Popen.kill):
    command = [PROGRAM, "--listen", f"127.0.0.1:{PORT}", "--beat", beat]
    with subprocess.Popen(command, stdout=subprocess.PIPE) as server:
        try:
            assert server.stdout.readline().startswith(b"listening"), "the server didn't start"
            asyncio.run(asyncio.wait_for(scene(), 180))
            stop(server)
            return server.wait(10)
        finally:
            server.kill()


async def connect(source=0):
    return await asyncio.open_connection(
        "127.0.0.1", PORT, local_addr=(address(source), 0), limit=1 << 22
    )


# A client that keeps all that it's sent.
class Visitor:
    def __init__(self, name):
        self.name, self.received = name, bytearray()

    # Comes in from the address that `source` numbers, and sits down if there's a section.
    async def enter(self, section=None, source=0):
        reader, self.writer = await connect(source)
        self.listening = asyncio.create_task(self.listen(reader))
        if section:
            self.say(self.name, f"join {section}")
            await self.hear(f"* {self.name} joins")
        else:
            self.say(self.name)
            await self.hear(f"Welcome, {self.name}.")
        return self

    async def listen(self, reader):
        while chunk := await reader.read(1 << 20):
            self.received += chunk

    def say(self, *lines):
        self.writer.write("".join(f"{line}\n" for line in lines).encode())

    # Where the last whole line ends.
    @property
    def end(self):
        return self.received.rfind(b"\n") + 1

    @property
    def heard(self):
        return self.received[: self.end].decode()

    async def hear(self, text, times=1):
        while self.received.count(text.encode(), 0, self.end) < times:
            assert not self.listening.done(), f"{self.name} was cut off: {self.heard[-200:]}"
            await asyncio.sleep(0.1)
