#!/usr/bin/env python3
"""Fills a logbook with the most entries it may have, newest first, then reads and deletes it."""
from harness import MAX_ENTRIES, Server, after, describe, join

PIPES = 100
readings = [{"rank": "Flute", "pipe": pipe + 1, "hz": 440} for pipe in range(PIPES)]


def body(number):
    return {"at": after(minutes=-number), "celsius": 16, "readings": readings}


with Server():
    ann = join("ann")
    description = describe(["Flute"], PIPES)
    organ = ann.register(description)
    ann.fill_logbook(organ, MAX_ENTRIES, lambda number: ("readings", body(number)))
    ann.post(f"{organ}/readings", body(MAX_ENTRIES), 409)

    assert ann.get(f"{organ}/summary")["total"]["steady"] == PIPES
    assert ann.get(f"{organ}/work-list")["jobs"] == []
    assert len(ann.get(f"{organ}/history?rank=Flute&pipe=1")["events"]) == MAX_ENTRIES
    ann.put(organ, description)
    ann.delete(organ)
