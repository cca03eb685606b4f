#!/usr/bin/env python3
"""Runs organs whose ranks have the longest names through the built server."""
from harness import (
    MAX_ENTRIES, MAX_PIPES, MAX_RANKS, MAX_RECORDS, RANKS_IN_A_POST,
    Server, after, describe, join, numbered,
)


def with_short_stops(ranks, pipes):
    """Each rank has a stop with a short name, so that posts stay small."""
    stops = {f"{stop}": [{"rank": rank, "last_key": pipes}] for stop, rank in enumerate(ranks)}
    return describe(ranks, pipes, stops)


def longest_replies(voicer):
    """Every pipe wanders, and JSON takes two bytes for each byte of its rank's name."""
    ranks = [name.ljust(200, '"') for name in numbered(MAX_RANKS)]
    organ = voicer.register(with_short_stops(ranks, MAX_PIPES))
    for day in range(2):
        for first in range(0, MAX_RANKS, RANKS_IN_A_POST):
            readings = [
                {"stop": f"{stop}", "key": key, "hz": 440 + (day if key % 2 else -day)}
                for stop in range(first, first + RANKS_IN_A_POST)
                for key in range(1, MAX_PIPES + 1)
            ]
            body = {"at": after(days=day), "celsius": 16, "readings": readings}
            voicer.post(f"{organ}/readings", body)

    assert len(voicer.get(f"{organ}/work-list")["jobs"]) == MAX_RANKS * MAX_PIPES
    assert len(voicer.get(f"{organ}/track-record")["pipes"]) == MAX_RANKS * MAX_PIPES


def heaviest_logbook(voicer):
    """Each rank has one pipe, so every reading is stored with a name of its own."""
    ranks = [name.ljust(200, "x") for name in numbered(MAX_RECORDS // MAX_ENTRIES)]
    description = with_short_stops(ranks, 1)
    organ = voicer.register(description)
    readings = [{"stop": stop, "hz": 440} for stop in description["stops"]]

    def post(number):
        at = after(days=-number)
        return "readings", {"at": at, "celsius": 16, "remark": "x" * 2000, "readings": readings}

    voicer.fill_logbook(organ, MAX_ENTRIES, post)

    assert voicer.get(f"{organ}/work-list")["jobs"] == []
    assert voicer.get(f"{organ}/summary")["total"]["steady"] == len(ranks)
    assert voicer.get(f"{organ}/track-record")["total"]["held"] == len(ranks)
    assert len(voicer.get(f"{organ}/history?stop=0")["events"]) == MAX_ENTRIES
    voicer.put(organ, description)
    description["ranks"][ranks[-1]].update(pipes=13, lowest_note="C1")
    assert ranks[-1] in voicer.put(organ, description, 409)["message"]
    voicer.delete(organ)


with Server():
    ann = join("ann")
    heaviest_logbook(ann)
    longest_replies(ann)
