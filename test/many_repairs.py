#!/usr/bin/env python3
"""Fills the largest organ's logbook with repairs, and asks for its reports."""
from harness import (
    MAX_PIPES, MAX_RANKS, MAX_RECORDS, RANKS_IN_A_POST,
    Server, after, describe, join, numbered, reading,
)

ranks = numbered(MAX_RANKS)
days = MAX_RECORDS // (MAX_RANKS * MAX_PIPES) - 1


def post(number):
    """Every pipe is repaired day after day, and is then found off."""
    if number < days:
        pipes = [{"rank": rank} for rank in ranks]
        return "adjustments", {"at": after(days=number), "repair": True, "pipes": pipes}
    first = (number - days) * RANKS_IN_A_POST
    readings = [
        reading(rank, pipe, 10 if pipe % 2 else -10)
        for rank in ranks[first:first + RANKS_IN_A_POST]
        for pipe in range(1, MAX_PIPES + 1)
    ]
    return "readings", {"at": after(days=days), "celsius": 16, "readings": readings}


with Server():
    ann = join("ann")
    organ = ann.register(describe(ranks))
    ann.fill_logbook(organ, days + MAX_RANKS // RANKS_IN_A_POST, post)

    ann.check_standings(organ, lapsed=MAX_RANKS * MAX_PIPES)
    assert ann.get(f"{organ}/work-list")["jobs"] == []
    for listed in [
        ann.get(f"{organ}/history?rank=0&pipe=1")["events"],
        ann.get(f"{organ}/logbook")["entries"],
    ]:
        assert sum("repair" in each for each in listed) == days
    ann.delete(organ)
