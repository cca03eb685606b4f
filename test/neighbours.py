#!/usr/bin/env python3
"""Checks that one voicer's writes don't wait while another's slowest ones are worked out."""
import concurrent.futures
import time

from harness import (
    MAX_PIPES, MAX_RANKS, MAX_RUNS, TRIES, Server, after, describe, join, numbered, quietly,
)

STOPS = 450  # With the most runs in each, that's about all that a description has room for.


def longest_wait(slow_write, quick_write):
    """The share of the slow write's time that the unluckiest of the quick ones takes."""
    with concurrent.futures.ThreadPoolExecutor(1) as pool:
        started, longest = time.monotonic(), 0
        slow = pool.submit(slow_write)
        while not slow.done():
            sent = time.monotonic()
            quick_write()
            longest = max(longest, time.monotonic() - sent)
        slow.result()
        return longest / (time.monotonic() - started)


with Server():
    ann, bo = join("ann"), join("bo")
    ranks = numbered(MAX_RANKS)
    plain = describe(ranks)
    stops = {
        f"{stop}": [
            {"rank": ranks[(stop + run) % MAX_RANKS], "last_key": MAX_PIPES}
            for run in range(MAX_RUNS)
        ]
        for stop in range(STOPS)
    }
    hers, his = ann.register(describe(ranks, stops=stops)), bo.register(plain)

    def adjust(pipes, status):
        ann.post(f"{hers}/adjustments", {"at": after(), "pipes": pipes}, status)

    def withdraw_his_link():
        bo.delete(f"{his}/church-link")

    # Her logbook is nearly full by the time that she amends the organ.
    for _ in range(25):
        adjust([{"rank": rank} for rank in ranks], 201)

    # Cy has adjusted all but the top pipes many times at one moment, and then reads the top ones.
    cy = join("cy")
    below = {rank: [{"rank": rank, "last_key": MAX_PIPES - 1}] for rank in ranks}
    theirs = cy.register(describe(ranks, stops=below))
    for _ in range(31):
        body = {"at": after(), "pipes": [{"stop": stop} for stop in below]}
        cy.post(f"{theirs}/adjustments", body)

    def read_top_pipes():
        readings = [{"rank": rank, "pipe": MAX_PIPES, "hz": 440} for rank in ranks]
        cy.post(f"{theirs}/readings", {"at": after(), "celsius": 16, "readings": readings})

    every_stop = [{"stop": stop} for stop in stops]
    slow_writes = {
        "an adjustment of every stop": lambda: adjust(every_stop, 201),
        "one with a mistake at its end": lambda: adjust(every_stop + [{"stop": "Tuba"}], 400),
        "an amendment": lambda: ann.put(hers, plain),
        "readings at the time of many adjustments": read_top_pipes,
    }
    with quietly():
        held_up_by = [
            name
            for name, slow_write in slow_writes.items()
            if all(longest_wait(slow_write, withdraw_his_link) > 0.5 for _ in range(TRIES))
        ]
    assert not held_up_by, held_up_by
