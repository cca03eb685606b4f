#!/usr/bin/env python3
"""Asks for the track record of a rank with the most readings, with every trial a lapse."""
from harness import MAX_ENTRIES, MAX_PIPES, MAX_RECORDS, Server, after, describe, join, reading

# The rest of the quota goes in a second rank.
pipes = [("0", pipe + 1) for pipe in range(MAX_PIPES)]
pipes += [("1", pipe + 1) for pipe in range(MAX_RECORDS // MAX_ENTRIES - MAX_PIPES)]
swings = [[reading(rank, pipe, 20 * ((pipe + odd) % 2)) for rank, pipe in pipes] for odd in [0, 1]]


def post(number):
    return "readings", {"at": after(hours=number), "celsius": 16, "readings": swings[number % 2]}


with Server():
    ann = join("ann")
    organ = ann.register(describe(["0", "1"]))
    ann.fill_logbook(organ, MAX_ENTRIES, post)

    ann.check_standings(organ, wont_stay_tuned=len(pipes), untried=2 * MAX_PIPES - len(pipes))
    events = ann.get(f"{organ}/history?rank=0&pipe=1")["events"]
    assert sum("lapse" in event for event in events) == MAX_ENTRIES - 1
    ann.delete(organ)
