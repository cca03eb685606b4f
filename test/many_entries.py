#!/usr/bin/env python3
"""Fills a logbook with as many entries as it may have, newest first, and then reads and deletes it.

It's run as largest.py is.
"""
import concurrent.futures
import contextlib
import datetime
import io

from largest import call, start

ENTRIES, PIPES = 20_000, 100

server = start()
try:
    token = call("POST", "/join", {"name": "ann", "password": "a long password"})["token"]
    description = {
        "name": "The most measured",
        "tuning": {"a4_hz": 440, "celsius": 16},
        "ranks": {"Flute": {"pipes": PIPES, "lowest_note": "C2", "cents_per_degree": 3}},
    }
    organ = "/organs/" + call("POST", "/organs", description, 201, token)["id"]

    def post(number, status=201):
        at = datetime.datetime(2026, 1, 1) - datetime.timedelta(minutes=number)
        readings = [{"rank": "Flute", "pipe": pipe + 1, "hz": 440} for pipe in range(PIPES)]
        body = {"at": at.isoformat() + "Z", "celsius": 16, "readings": readings}
        call("POST", f"{organ}/readings", body, status, token)

    with contextlib.redirect_stdout(io.StringIO()):
        with concurrent.futures.ThreadPoolExecutor(8) as pool:
            list(pool.map(post, range(ENTRIES)))
    post(ENTRIES, 409)

    assert call("GET", f"{organ}/summary", token=token)["total"]["steady"] == PIPES
    assert call("GET", f"{organ}/work-list", token=token)["jobs"] == []
    assert len(call("GET", f"{organ}/history?rank=Flute&pipe=1", token=token)["events"]) == ENTRIES
    call("PUT", organ, description, 200, token)
    call("DELETE", organ, None, 204, token)
finally:
    server.kill()
    server.wait()
