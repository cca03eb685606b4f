#!/usr/bin/env python3
"""Starts the server on a store that the last build without repairs wrote.

In data/before_repairs.log, pipe 1 of Ann's Flute reads 0, +20, -20 and +10, and is then adjusted
and checked.
"""
import os
import pathlib
import shutil

from harness import Client, Server, stranger

os.mkdir("data", 0o700)
shutil.copy(pathlib.Path(__file__).parent / "data/before_repairs.log", "data/state.1")

with Server() as server:
    ann = Client(stranger.post("/login", {"name": "ann", "password": "ann password"}, 200)["token"])
    organ = "/organs/" + ann.get("/organs")["organs"][0]["id"]

    entries = ann.get(f"{organ}/logbook")["entries"]
    assert [entry["pipes_adjusted"] for entry in entries] == [0, 1, 0, 0, 0, 0]
    events = ann.get(f"{organ}/history?rank=Flute&pipe=1")["events"]
    assert len(events) == 6 and not any("repair" in each for each in entries + events)

    [pipe] = ann.get(f"{organ}/track-record")["pipes"]
    assert (pipe["standing"], pipe["slips"], pipe["worst_cents"]) == ("wont_stay_tuned", 3, -40)

    # An old entry's time is taken, as a new one's is.
    at_a_reading = {"at": entries[0]["at"], "pipes": [{"rank": "Flute", "pipe": 1}]}
    assert ann.post(f"{organ}/adjustments", at_a_reading, 409)["error"] == "same_time"

    # A repair can be kept beside the old entries.
    repair = {"at": "2025-09-01T11:30:00Z", "repair": True, "pipes": [{"rank": "Flute", "pipe": 1}]}
    saved = ann.post(f"{organ}/adjustments", repair)
    server.restart()
    assert ann.get(f"{organ}/logbook")["entries"] == [saved] + entries
