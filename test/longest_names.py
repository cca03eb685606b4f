#!/usr/bin/env python3
"""Runs organs whose ranks have the longest names through the built server.

It's run as largest.py is.
"""
import concurrent.futures
import contextlib
import io

from largest import MAX_RECORDS, PIPES, RANKS, call, day, start

ENTRIES = 20_000


def describe(ranks, pipes):
    """Each rank has a stop with a short name, so that posts stay small."""
    return {
        "name": "The longest names",
        "tuning": {"a4_hz": 440, "celsius": 16},
        "ranks": {
            rank: {"pipes": pipes, "lowest_note": "C2", "cents_per_degree": 3} for rank in ranks
        },
        "stops": {
            f"{stop}": [{"rank": rank, "last_key": pipes}] for stop, rank in enumerate(ranks)
        },
    }


def longest_replies(voicer):
    """Every pipe wanders, and JSON takes two bytes for each byte of its rank's name."""
    description = describe([f"{number}".ljust(200, '"') for number in range(RANKS)], PIPES)
    organ = "/organs/" + voicer("POST", "/organs", description, 201)["id"]
    for number in range(2):
        for first in range(0, RANKS, 250):
            readings = [
                {"stop": f"{stop}", "key": key, "hz": 440 + (number if key % 2 else -number)}
                for stop in range(first, first + 250)
                for key in range(1, PIPES + 1)
            ]
            body = {"at": day(number), "celsius": 16, "readings": readings}
            voicer("POST", f"{organ}/readings", body, 201)

    assert len(voicer("GET", f"{organ}/work-list")["jobs"]) == RANKS * PIPES
    assert len(voicer("GET", f"{organ}/track-record")["pipes"]) == RANKS * PIPES


def heaviest_logbook(voicer):
    """Each rank has one pipe, so every reading is stored with a name of its own."""
    ranks = [f"{number}".ljust(200, "x") for number in range(MAX_RECORDS // ENTRIES)]
    description = describe(ranks, 1)
    organ = "/organs/" + voicer("POST", "/organs", description, 201)["id"]
    readings = [{"stop": stop, "hz": 440} for stop in description["stops"]]

    def post(number):
        body = {"at": day(-number), "celsius": 16, "remark": "x" * 2000, "readings": readings}
        voicer("POST", f"{organ}/readings", body, 201)

    with contextlib.redirect_stdout(io.StringIO()):
        with concurrent.futures.ThreadPoolExecutor(8) as pool:
            list(pool.map(post, range(ENTRIES)))

    assert voicer("GET", f"{organ}/work-list")["jobs"] == []
    assert voicer("GET", f"{organ}/summary")["total"]["steady"] == len(ranks)
    assert voicer("GET", f"{organ}/track-record")["total"]["held"] == len(ranks)
    assert len(voicer("GET", f"{organ}/history?stop=0")["events"]) == ENTRIES
    voicer("PUT", organ, description)
    description["ranks"][ranks[-1]].update(pipes=13, lowest_note="C1")
    assert ranks[-1] in voicer("PUT", organ, description, 409)["message"]
    voicer("DELETE", organ, None, 204)


server = start()
try:
    token = call("POST", "/join", {"name": "ann", "password": "a long password"})["token"]

    def ann(method, path, body=None, status=200):
        return call(method, path, body, status, token)

    heaviest_logbook(ann)
    longest_replies(ann)
finally:
    server.kill()
    server.wait()
