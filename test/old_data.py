#!/usr/bin/env python3
"""Starts the server on a store that the last build without repairs wrote.

In data/before_repairs.log, pipe 1 of Ann's Flute reads 0, +20, -20 and +10, and is then adjusted
and checked. This is run as largest.py is.
"""
import os
import pathlib
import shutil

from largest import call, start

os.mkdir("data", 0o700)
shutil.copy(pathlib.Path(__file__).parent / "data/before_repairs.log", "data/state.1")

server = start()
try:
    token = call("POST", "/login", {"name": "ann", "password": "ann password"})["token"]
    organ = "/organs/" + call("GET", "/organs", token=token)["organs"][0]["id"]

    entries = call("GET", f"{organ}/logbook", token=token)["entries"]
    assert [entry["pipes_adjusted"] for entry in entries] == [0, 1, 0, 0, 0, 0]
    events = call("GET", f"{organ}/history?rank=Flute&pipe=1", token=token)["events"]
    assert len(events) == 6 and not any("repair" in each for each in entries + events)

    [pipe] = call("GET", f"{organ}/track-record", token=token)["pipes"]
    assert (pipe["standing"], pipe["slips"], pipe["worst_cents"]) == ("wont_stay_tuned", 3, -40)

    # An old entry's time is taken, as a new one's is.
    at_a_reading = {"at": entries[0]["at"], "pipes": [{"rank": "Flute", "pipe": 1}]}
    assert call("POST", f"{organ}/adjustments", at_a_reading, 409, token)["error"] == "same_time"

    # A repair can be kept beside the old entries.
    repair = {"at": "2025-09-01T11:30:00Z", "repair": True, "pipes": [{"rank": "Flute", "pipe": 1}]}
    saved = call("POST", f"{organ}/adjustments", repair, 201, token)
    server.kill()
    server.wait()
    server = start()
    assert call("GET", f"{organ}/logbook", token=token)["entries"] == [saved] + entries
finally:
    server.kill()
    server.wait()
