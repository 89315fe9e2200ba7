#!/usr/bin/env python3
# Has 200 addresses repeat a long write at the usual tempo, while one listener reads only 16,000
# bytes a second.
import asyncio
import re
import time

from harness import Visitor, run, skip_without_many_addresses

FLOODERS, SECONDS, LINK_SPEED = 200, 20, 16_000
WRITE = "write 1" + " C3" * 64


# Notes when each beat's line has been read. At a speed, lines are read no faster than that.
class Timekeeper(Visitor):
    def __init__(self, name, speed=None):
        super().__init__(name)
        self.speed, self.beat_times = speed, {}

    async def listen(self, reader):
        carried_at = time.monotonic()
        while line := await reader.readline():
            if self.speed:
                carried_at = max(carried_at, time.monotonic()) + len(line) / self.speed
                await asyncio.sleep(carried_at - time.monotonic() - 0.005)
            self.received += line
            if label := re.match(rb"\d+\.\d\d ", line):
                self.beat_times[label[0]] = time.monotonic()


async def flood():
    ann = await Timekeeper("ann", LINK_SPEED).enter("bass")
    ann.say("beats 64")
    cy = await Timekeeper("cy").enter("bass", source=1)
    flooders = await asyncio.gather(
        *(Visitor(f"v{i}").enter("bass", source=i + 2) for i in range(FLOODERS))
    )

    for flooder in flooders:
        flooder.say(*[WRITE] * 40)
    await asyncio.sleep(SECONDS)
    due = dict(cy.beat_times)
    await asyncio.sleep(3)

    for visitor in [ann, cy] + flooders:
        assert not visitor.listening.done(), f"{visitor.name} was cut off"
    assert len(due) >= SECONDS
    for label, sung in due.items():
        assert label in ann.beat_times, f"ann is still waiting for beat {label}"
        delay = ann.beat_times[label] - sung
        assert delay <= 3, f"beat {label} was {delay:.1f} s late"

    writes = [line for line in ann.heard.splitlines() if " writes " in line]
    assert len(writes) > FLOODERS and all(line.count("◣FA  C3") == 64 for line in writes)


skip_without_many_addresses()
run(flood)
