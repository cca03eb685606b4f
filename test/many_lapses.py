#!/usr/bin/env python3
"""Times the reports on a cathedral's logbook, and asks for those that take the most work."""
import time

from harness import (
    MAX_ENTRIES, MAX_PIPES, MAX_RECORDS, TRIES, Server, after, describe, join, numbered, reading,
)


def cathedral(voicer):
    """6,100 pipes swing against their neighbours at 50 visits, and half the ranks are retuned."""
    ranks = numbered(100)

    def post(number):
        visit, is_adjustment = divmod(number, 2)
        at = after(days=10 * visit, hours=is_adjustment)
        if is_adjustment:
            return "adjustments", {"at": at, "pipes": [{"rank": rank} for rank in ranks[::2]]}
        readings = [
            reading(rank, pipe, 10 * ((pipe + visit) % 3 - 1))
            for rank in ranks
            for pipe in range(1, 62)
        ]
        return "readings", {"at": at, "celsius": 16, "readings": readings}

    def seconds_for(path):
        started = time.monotonic()
        voicer.get(path)
        return time.monotonic() - started

    organ = voicer.register(describe(ranks, pipes=61))
    voicer.fill_logbook(organ, 100, post)

    # A retuned rank's pipes are found off at two visits in three. The others slip at each.
    voicer.check_standings(organ, wont_stay_tuned=6_100)
    for report in ["track-record", "summary", "work-list", "history?rank=0&pipe=1"]:
        assert any(seconds_for(f"{organ}/{report}") < 1 for _ in range(TRIES)), report
    voicer.delete(organ)


def staggered(voicer):
    """Whole ranks swing, and no two pipes of a rank are read at the same time."""
    ranks = numbered(MAX_RECORDS // MAX_ENTRIES)

    def post(number):
        visit, position = divmod(number, MAX_PIPES)
        at = after(days=visit, seconds=position)
        readings = [reading(rank, position + 1, 20 * (visit % 2)) for rank in ranks]
        return "readings", {"at": at, "celsius": 16, "readings": readings}

    organ = voicer.register(describe(ranks))
    voicer.fill_logbook(organ, MAX_ENTRIES, post)
    voicer.check_standings(organ, lapsed=len(ranks) * MAX_PIPES)
    voicer.delete(organ)


with Server():
    ann = join("ann")
    cathedral(ann)
    staggered(ann)
