#!/usr/bin/env python3
# Runs the built server at its limits: a full room on a fast beat, the longest verse, and everyone
# writing a whole part at once, and then moving it. The test runner sets PROGRAM and PORT.
import asyncio
import os
import re
import subprocess

PROGRAM, PORT = os.environ["PROGRAM"], int(os.environ["PORT"])
VISITORS, BEATS = 256, 64
RANGES = {"treble": ("D4", "G5"), "alto": ("G3", "C5"), "tenor": ("D3", "G4"), "bass": ("G2", "C4")}
SECTIONS = list(RANGES)


def sound(note):
    sign = {"": 0, "#": 1, "b": -1}[note[1:-1]]
    return int(note[-1]) * 12 + "C D EF G A B".index(note[0]) + sign


class Visitor:
    async def enter(self, name):
        self.name, self.received = name, bytearray()
        reader, self.writer = await asyncio.open_connection("127.0.0.1", PORT)
        self.listening = asyncio.create_task(self.listen(reader))
        self.say(name)
        await self.hear(f"Welcome, {name}.")
        return self

    async def listen(self, reader):
        while chunk := await reader.read(1 << 20):
            self.received += chunk

    @property
    def heard(self):
        return self.received[: self.received.rfind(b"\n") + 1].decode()

    def say(self, line):
        self.writer.write(f"{line}\n".encode())

    async def hear(self, text):
        while text not in self.heard:
            assert not self.listening.done(), f"{self.name} was cut off: {self.heard[-200:]}"
            await asyncio.sleep(0.1)

    def verse(self, number):
        return re.findall(rf"^{number}\.\d\d .*", self.heard, re.M)


async def fill_the_room():
    leader = await Visitor().enter("leader")
    for line in ["join tenor", f"beats {BEATS}"]:
        leader.say(line)
    await leader.hear(f"calls for {BEATS} beats")
    await leader.hear(f", {BEATS} beats")
    leader.say("key Db major\nkey F# minor")
    await leader.hear(f", {BEATS} beats in F# minor")
    number = re.findall(rf"Verse (\d+), {BEATS} beats in F# minor", leader.heard)[0]
    leader.say(f"save {number} {'é' * 60}")
    await leader.hear("on page 1 of the songbook")

    others = await asyncio.gather(*(Visitor().enter(f"v{i}") for i in range(VISITORS - 1)))
    reader, _ = await asyncio.open_connection("127.0.0.1", PORT)
    assert await reader.read() == b"! The room is full. Try again later.\n"

    for visitor in others:
        visitor.say("join alto\nwrite 1 G#4 fa- " + "sol+ fa- " * (BEATS // 2 - 1))
    for visitor in others:
        await leader.hear(f"* {visitor.name} writes")

    number = int(re.findall(r"Verse (\d+)", leader.heard)[-1]) + 1
    for visitor in [leader] + others:
        await visitor.hear(f"\n{number}.{BEATS} ")
        assert visitor.verse(number) == leader.verse(number), f"{visitor.name} heard another song"

    assert len(leader.verse(number)) == BEATS
    for line in leader.verse(number):
        notes = re.findall(r"([a-zA-Z]+) +([A-G][#b]?\d)", line)
        for section, (syllable, note) in zip(SECTIONS, notes, strict=True):
            assert note[:-1] in "F# G# A B C# D E".split(), line
            lowest, highest = RANGES[section]
            assert syllable.isupper() or sound(lowest) <= sound(note) <= sound(highest), line
            assert syllable.isupper() or section != "alto", line

    await move_the_alto(leader, others, number)


# The alto's highest note is G#4, so four moves fit and the rest are refused.
async def move_the_alto(leader, altos, last_verse):
    for visitor in altos:
        visitor.say("octave up\nhush")
    for visitor in altos:
        await visitor.hear("The singing goes on without you.")
    assert sum("! That goes off the scale" in visitor.heard for visitor in altos) == len(altos) - 4

    leader.say(f"show {last_verse}\nshow next\nhush")
    await leader.hear("The singing goes on without you.")
    assert leader.heard.count("moves the next verse's alto up an octave.") == 4
    rows = " ".join(re.findall(r"^alto .*", leader.heard, re.M))
    notes = [(name, sound(note)) for name, note in re.findall(r"(\w+) +([A-G][#b]?\d)", rows)]
    assert len(notes) == 2 * BEATS
    assert notes[BEATS:] == [(name, height + 4 * 12) for name, height in notes[:BEATS]], rows


async def read_the_songbook():
    visitor = await Visitor().enter("reader")
    visitor.say("page 1")
    await visitor.hear(f"Page 1: \"{'é' * 60}\", {BEATS} beats in F# minor, saved by leader")


def run(scene, stop):
    command = [PROGRAM, "--listen", f"127.0.0.1:{PORT}", "--beat", "100ms"]
    with subprocess.Popen(command, stdout=subprocess.PIPE) as server:
        try:
            assert server.stdout.readline().startswith(b"listening"), "the server didn't start"
            asyncio.run(asyncio.wait_for(scene(), 180))
            stop(server)
            return server.wait(10)
        finally:
            server.kill()


run(fill_the_room, subprocess.Popen.kill)
assert run(read_the_songbook, subprocess.Popen.terminate) == 0, "the server didn't stop cleanly"
