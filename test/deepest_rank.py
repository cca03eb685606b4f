#!/usr/bin/env python3
"""Asks for the track record of the most readings that a rank can have, when each trial is a lapse.

It's run as largest.py is.
"""
from largest import MAX_RECORDS, PIPES
from many_lapses import ENTRIES, after, check_total, organ_with, reading, run


def deepest(voicer):
    """The rest of the quota goes in a second rank."""
    pipes = [("0", pipe + 1) for pipe in range(PIPES)]
    pipes += [("1", pipe + 1) for pipe in range(MAX_RECORDS // ENTRIES - PIPES)]
    swings = [[reading(*each, 20 * ((each[1] + odd) % 2)) for each in pipes] for odd in range(2)]

    def post(number):
        at = after(hours=number)
        return "readings", {"at": at, "celsius": 16, "readings": swings[number % 2]}

    with organ_with(voicer, ["0", "1"], PIPES, ENTRIES, post) as organ:
        check_total(voicer, organ, wont_stay_tuned=len(pipes), untried=2 * PIPES - len(pipes))
        events = voicer("GET", f"{organ}/history?rank=0&pipe=1")["events"]
        assert sum("lapse" in event for event in events) == ENTRIES - 1


run(deepest)
