#!/usr/bin/env python3
# Runs the built server at its limits: a full room on a fast beat, the longest verse, and everyone
# writing a whole part at once, and then moving it.
import asyncio
import re
import subprocess

from harness import Visitor, connect, run

VISITORS, BEATS = 256, 64
RANGES = {"treble": ("D4", "G5"), "alto": ("G3", "C5"), "tenor": ("D3", "G4"), "bass": ("G2", "C4")}
SECTIONS = list(RANGES)


def sound(note):
    sign = {"": 0, "#": 1, "b": -1}[note[1:-1]]
    return int(note[-1]) * 12 + "C D EF G A B".index(note[0]) + sign


def verse(visitor, number):
    return re.findall(rf"^{number}\.\d\d .*", visitor.heard, re.M)


async def fill_the_room():
    leader = await Visitor("leader").enter("tenor")
    leader.say(f"beats {BEATS}")
    await leader.hear(f"calls for {BEATS} beats")
    await leader.hear(f", {BEATS} beats")
    leader.say("key Db major", "key F# minor")
    await leader.hear(f", {BEATS} beats in F# minor")
    number = re.findall(rf"Verse (\d+), {BEATS} beats in F# minor", leader.heard)[0]
    leader.say(f"save {number} {'é' * 60}")
    await leader.hear("on page 1 of the songbook")

    others = await asyncio.gather(*(Visitor(f"v{i}").enter() for i in range(VISITORS - 1)))
    reader, _ = await connect()
    assert await reader.read() == b"! The room is full. Try again later.\n"

    for visitor in others:
        visitor.say("join alto", "write 1 G#4 fa- " + "sol+ fa- " * (BEATS // 2 - 1))
    for visitor in others:
        await leader.hear(f"* {visitor.name} writes")

    number = int(re.findall(r"Verse (\d+)", leader.heard)[-1]) + 1
    for visitor in [leader] + others:
        await visitor.hear(f"\n{number}.{BEATS} ")
        assert verse(visitor, number) == verse(leader, number), f"{visitor.name} heard another song"

    assert len(verse(leader, number)) == BEATS
    for line in verse(leader, number):
        notes = re.findall(r"([a-zA-Z]+) +([A-G][#b]?\d)", line)
        for section, (syllable, note) in zip(SECTIONS, notes, strict=True):
            assert note[:-1] in "F# G# A B C# D E".split(), line
            lowest, highest = RANGES[section]
            assert syllable.isupper() or sound(lowest) <= sound(note) <= sound(highest), line
            assert syllable.isupper() or section != "alto", line

    await move_the_alto(leader, others, number)


# The alto's highest note is G#4, so four moves fit and the rest are refused.
async def move_the_alto(leader, altos, last_verse):
    for visitor in altos:
        visitor.say("octave up", "hush")
    for visitor in altos:
        await visitor.hear("The singing goes on without you.")
    assert sum("! That goes off the scale" in visitor.heard for visitor in altos) == len(altos) - 4

    leader.say(f"show {last_verse}", "show next", "hush")
    await leader.hear("The singing goes on without you.")
    assert leader.heard.count("moves the next verse's alto up an octave.") == 4
    rows = " ".join(re.findall(r"^alto .*", leader.heard, re.M))
    notes = [(name, sound(note)) for name, note in re.findall(r"(\w+) +([A-G][#b]?\d)", rows)]
    assert len(notes) == 2 * BEATS
    assert notes[BEATS:] == [(name, height + 4 * 12) for name, height in notes[:BEATS]], rows


async def read_the_songbook():
    visitor = await Visitor("reader").enter()
    visitor.say("page 1")
    await visitor.hear(f"Page 1: \"{'é' * 60}\", {BEATS} beats in F# minor, saved by leader")


run(fill_the_room, beat="100ms")
exit_code = run(read_the_songbook, beat="100ms", stop=subprocess.Popen.terminate)
assert exit_code == 0, "the server didn't stop cleanly"
