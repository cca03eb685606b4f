#!/usr/bin/env python3
"""Sends the posts that take the most work for their size."""
from harness import MAX_PIPES, MAX_RUNS, Server, after, describe, join, numbered

with Server():
    ann = join("ann")
    ranks = numbered(MAX_RUNS)
    stops = {"Tutti": [{"rank": rank, "last_key": MAX_PIPES} for rank in ranks]}
    organ = ann.register(describe(ranks, stops=stops))

    # As many repeats as a post has room for.
    repeats = {"at": after(), "pipes": [{"stop": "Tutti"}] * 200_000}
    assert ann.post(f"{organ}/adjustments", repeats)["pipes_adjusted"] == MAX_RUNS * MAX_PIPES
