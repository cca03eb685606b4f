#!/usr/bin/env python3
"""Sends the posts that take the most work for their size.

It's run as largest.py is.
"""
from largest import PIPES, call, day, start

RUNS = 64  # The most that a stop can have.

server = start()
try:
    ann = call("POST", "/join", {"name": "ann", "password": "a long password"})["token"]
    ranks = [f"{number}" for number in range(RUNS)]
    description = {
        "name": "The most shared",
        "tuning": {"a4_hz": 440, "celsius": 16},
        "ranks": {
            rank: {"pipes": PIPES, "lowest_note": "C-1", "cents_per_degree": 3} for rank in ranks
        },
        "stops": {"Tutti": [{"rank": rank, "last_key": PIPES} for rank in ranks]},
    }
    organ = "/organs/" + call("POST", "/organs", description, 201, ann)["id"]

    # As many repeats as a post has room for.
    repeats = {"at": day(0), "pipes": [{"stop": "Tutti"}] * 200_000}
    assert call("POST", f"{organ}/adjustments", repeats, 201, ann)["pipes_adjusted"] == RUNS * PIPES
finally:
    server.kill()
    server.wait()
