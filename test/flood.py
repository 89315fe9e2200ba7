#!/usr/bin/env python3
# Floods the built server from many addresses at once, which a simulated scene can't do, since all
# of its clients share one.
import asyncio
import re

from harness import Visitor, run, skip_without_many_addresses

FLOODERS, LINES, BEATS = 200, 2, 64
LONGEST_WRITE = "write 1" + " F#4" * BEATS  # no line makes a longer announcement


def heard_between(visitor, first, last):
    return visitor.heard.partition(first)[2].partition(last)[0]


async def flood():
    leader = await Visitor("leader").enter("alto")
    leader.say("key G major", f"beats {BEATS}")
    await leader.hear(f", {BEATS} beats")
    flooders = await asyncio.gather(
        *(Visitor(f"v{i}").enter("alto", source=i + 1) for i in range(FLOODERS))
    )

    first, last = "* leader prefers open 1.", "* leader prefers open 2."
    leader.say("prefer open 1")
    await leader.hear(first)
    for flooder in flooders:
        flooder.say(*[LONGEST_WRITE] * LINES)
    await leader.hear(" writes ", times=FLOODERS * LINES)
    leader.say("prefer open 2")
    await leader.hear(last)

    heard = heard_between(leader, first, last)
    for flooder in flooders:
        await flooder.hear(last)
        assert heard_between(flooder, first, last) == heard, f"{flooder.name} heard something else"
        assert heard.count(f"* {flooder.name} writes ") == LINES

    # The song went on all the while, and no beat is missing.
    beats = [int(v) * BEATS + int(b) for v, b in re.findall(r"^(\d+)\.(\d\d) ", heard, re.M)]
    assert len(beats) > 1 and beats == list(range(beats[0], beats[-1] + 1)), beats


skip_without_many_addresses()
run(flood, beat="100ms")
