#!/usr/bin/env python3
"""Fills the largest organ's logbook with repairs, and asks for its reports.

It's run as largest.py is.
"""
from largest import MAX_RECORDS, PIPES, RANKS, RANKS_IN_A_POST
from many_lapses import after, check_total, organ_with, reading, run


def most_repaired(voicer):
    """Every pipe is repaired day after day, and is then found off."""
    ranks = [f"{number}" for number in range(RANKS)]
    days = MAX_RECORDS // (RANKS * PIPES) - 1

    def post(number):
        if number < days:
            pipes = [{"rank": rank} for rank in ranks]
            return "adjustments", {"at": after(days=number), "repair": True, "pipes": pipes}
        first = (number - days) * RANKS_IN_A_POST
        readings = [
            reading(rank, pipe, 10 if pipe % 2 else -10)
            for rank in ranks[first:first + RANKS_IN_A_POST]
            for pipe in range(1, PIPES + 1)
        ]
        return "readings", {"at": after(days=days), "celsius": 16, "readings": readings}

    with organ_with(voicer, ranks, PIPES, days + RANKS // RANKS_IN_A_POST, post) as organ:
        check_total(voicer, organ, lapsed=RANKS * PIPES)
        assert voicer("GET", f"{organ}/work-list")["jobs"] == []
        for listed in [
            voicer("GET", f"{organ}/history?rank=0&pipe=1")["events"],
            voicer("GET", f"{organ}/logbook")["entries"],
        ]:
            assert sum("repair" in each for each in listed) == days


run(most_repaired)
