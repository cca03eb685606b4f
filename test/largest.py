#!/usr/bin/env python3
"""Runs the largest organ, a full logbook and the longest replies through the built server."""
from harness import (
    MAX_PIPES, MAX_RANKS, MAX_RECORDS, MAX_RUNS, MAX_STOPS, RANKS_IN_A_POST,
    Server, after, describe, join, reading,
)

ALL_PIPES = MAX_RANKS * MAX_PIPES


def readings(day, ranks):
    """Every pipe drifts a cent a day, and its neighbours go the other way."""
    celsius = 10 + day % 15
    found = [
        reading(rank, pipe, day if pipe % 2 else -day, celsius)
        for rank in ranks
        for pipe in range(1, MAX_PIPES + 1)
    ]
    return {"at": after(days=day), "celsius": celsius, "readings": found}


ranks = [f"Rank {number}" for number in range(MAX_RANKS)]
stops = {
    f"Stop {stop}": [
        {"rank": ranks[(stop + run) % MAX_RANKS], "last_key": MAX_PIPES}
        for run in range(MAX_RUNS if stop < 20 else 2)
    ]
    for stop in range(MAX_STOPS)
}
description = describe(ranks, stops=stops)

with Server() as server:
    ann = join("ann")
    organ = ann.register(description)
    every_stop = {"at": after(days=-1), "pipes": [{"stop": stop} for stop in stops]}
    assert ann.post(f"{organ}/adjustments", every_stop)["pipes_adjusted"] == ALL_PIPES

    posts = (MAX_RECORDS - ALL_PIPES) // (RANKS_IN_A_POST * MAX_PIPES)
    for post in range(posts + 1):
        day, first = divmod(post * RANKS_IN_A_POST, MAX_RANKS)
        body = readings(day, ranks[first:first + RANKS_IN_A_POST])
        ann.post(f"{organ}/readings", body, 201 if post < posts else 409)

    server.restart()

    jobs = ann.get(f"{organ}/work-list")["jobs"]
    assert len(jobs) == ALL_PIPES and abs(jobs[0]["cents"]) == 30
    assert len(ann.get(f"{organ}/track-record")["pipes"]) == ALL_PIPES
    total = ann.church_summary(organ)["total"]
    assert total["pipes"] == total["wandering"] == ALL_PIPES
    assert len(ann.get(f"{organ}/pipes?stop=Stop+0")["pipes"]) == MAX_RUNS * MAX_PIPES
    assert len(ann.get(f"{organ}/history?rank=Rank+0&pipe=1")["events"]) == 32
    assert len(ann.get(f"{organ}/logbook?limit=200")["entries"]) == posts + 1
    ann.put(organ, description)
    ann.delete(organ)
