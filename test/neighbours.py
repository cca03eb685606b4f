#!/usr/bin/env python3
"""Checks that one voicer's writes don't wait while another's slowest ones are worked out.

It's run as largest.py is.
"""
import concurrent.futures
import contextlib
import io
import time

from largest import PIPES, RANKS, call, day, start

STOPS, RUNS = 450, 64  # About as many runs as a description has room for.
TRIES = 5  # A busy machine can hold up any request, so one try without a long wait is enough.


def join(name):
    return call("POST", "/join", {"name": name, "password": "a long password"})["token"]


def longest_wait(slow_write, quick_write):
    """The share of the slow write's time that the unluckiest of the quick ones takes."""
    with concurrent.futures.ThreadPoolExecutor(1) as pool:
        started, longest = time.monotonic(), 0
        slow = pool.submit(slow_write)
        while not slow.done():
            sent = time.monotonic()
            quick_write()
            longest = max(longest, time.monotonic() - sent)
        slow.result()
        return longest / (time.monotonic() - started)


server = start()
try:
    ann, bo = join("ann"), join("bo")
    rank = {"pipes": PIPES, "lowest_note": "C-1", "cents_per_degree": 3}
    plain = {
        "name": "A",
        "tuning": {"a4_hz": 440, "celsius": 16},
        "ranks": {f"{number}": rank for number in range(RANKS)},
    }
    stops = {
        f"{stop}": [{"rank": f"{(stop + run) % RANKS}", "last_key": PIPES} for run in range(RUNS)]
        for stop in range(STOPS)
    }
    hers = "/organs/" + call("POST", "/organs", {**plain, "stops": stops}, 201, ann)["id"]
    his = "/organs/" + call("POST", "/organs", plain, 201, bo)["id"]

    def adjust(pipes, status):
        call("POST", f"{hers}/adjustments", {"at": day(0), "pipes": pipes}, status, ann)

    def withdraw_his_link():
        call("DELETE", f"{his}/church-link", None, 204, bo)

    # Her logbook is nearly full by the time that she amends the organ.
    for _ in range(25):
        adjust([{"rank": name} for name in plain["ranks"]], 201)

    # Cy has adjusted all but the top pipes many times at one moment, and then reads the top ones.
    cy = join("cy")
    below = {name: [{"rank": name, "last_key": PIPES - 1}] for name in plain["ranks"]}
    theirs = "/organs/" + call("POST", "/organs", {**plain, "stops": below}, 201, cy)["id"]
    for _ in range(31):
        body = {"at": day(0), "pipes": [{"stop": stop} for stop in below]}
        call("POST", f"{theirs}/adjustments", body, 201, cy)

    def read_top_pipes():
        readings = [{"rank": name, "pipe": PIPES, "hz": 440} for name in plain["ranks"]]
        body = {"at": day(0), "celsius": 16, "readings": readings}
        call("POST", f"{theirs}/readings", body, 201, cy)

    every_stop = [{"stop": stop} for stop in stops]
    slow_writes = {
        "an adjustment of every stop": lambda: adjust(every_stop, 201),
        "one with a mistake at its end": lambda: adjust(every_stop + [{"stop": "Tuba"}], 400),
        "an amendment": lambda: call("PUT", hers, plain, 200, ann),
        "readings at the time of many adjustments": read_top_pipes,
    }
    with contextlib.redirect_stdout(io.StringIO()):
        held_up_by = [
            name
            for name, slow_write in slow_writes.items()
            if all(longest_wait(slow_write, withdraw_his_link) > 0.5 for _ in range(TRIES))
        ]
    assert not held_up_by, held_up_by
finally:
    server.kill()
    server.wait()
