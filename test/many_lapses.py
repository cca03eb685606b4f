#!/usr/bin/env python3
"""Times the reports on a cathedral's logbook, and asks for those that take the most work.

It's run as largest.py is.
"""
import concurrent.futures
import contextlib
import datetime
import io
import time

from largest import MAX_RECORDS, PIPES, call, start

ENTRIES = 20_000
TRIES = 5  # A busy machine can hold up any request, so one quick try is enough.


def after(**since):
    return (datetime.datetime(2024, 1, 1) + datetime.timedelta(**since)).isoformat() + "Z"


def reading(rank, pipe, cents):
    return {"rank": rank, "pipe": pipe, "hz": round(440 * 2 ** ((pipe - 70 + cents / 100) / 12), 4)}


@contextlib.contextmanager
def organ_with(voicer, ranks, pipes, posts, post):
    """`post` gives the route and the body of each post, by its number."""
    rank = {"pipes": pipes, "lowest_note": "C-1", "cents_per_degree": 3}
    description = {
        "name": "The least settled",
        "tuning": {"a4_hz": 440, "celsius": 16},
        "ranks": {name: rank for name in ranks},
    }
    organ = "/organs/" + voicer("POST", "/organs", description, 201)["id"]

    def send(number):
        route, body = post(number)
        voicer("POST", f"{organ}/{route}", body, 201)

    with contextlib.redirect_stdout(io.StringIO()):
        with concurrent.futures.ThreadPoolExecutor(8) as pool:
            list(pool.map(send, range(posts)))

    yield organ
    voicer("DELETE", organ, None, 204)


def check_total(voicer, organ, **counts):
    total = {"wont_stay_tuned": 0, "lapsed": 0, "held": 0, "untried": 0, **counts}
    assert voicer("GET", f"{organ}/track-record")["total"] == total
    link = voicer("POST", f"{organ}/church-link", None, 201)["path"]
    assert call("GET", link)["track_record"]["total"] == total


def cathedral(voicer):
    """6,100 pipes swing against their neighbours at 50 visits, and half the ranks are retuned."""
    ranks = [f"{number}" for number in range(100)]

    def post(number):
        visit, is_adjustment = divmod(number, 2)
        at = after(days=10 * visit, hours=is_adjustment)
        if is_adjustment:
            return "adjustments", {"at": at, "pipes": [{"rank": rank} for rank in ranks[::2]]}
        readings = [
            reading(rank, pipe, 10 * ((pipe + visit) % 3 - 1))
            for rank in ranks
            for pipe in range(1, 62)
        ]
        return "readings", {"at": at, "celsius": 16, "readings": readings}

    def seconds_for(path):
        started = time.monotonic()
        voicer("GET", path)
        return time.monotonic() - started

    with organ_with(voicer, ranks, 61, 100, post) as organ:
        # A retuned rank's pipes are found off at two visits in three. The others slip at each.
        check_total(voicer, organ, wont_stay_tuned=6_100)
        for report in ["track-record", "summary", "work-list", "history?rank=0&pipe=1"]:
            assert any(seconds_for(f"{organ}/{report}") < 1 for _ in range(TRIES)), report


def staggered(voicer):
    """Whole ranks swing, and no two pipes of a rank are read at the same time."""
    ranks = [f"{number}" for number in range(MAX_RECORDS // ENTRIES)]

    def post(number):
        visit, position = divmod(number, PIPES)
        at = after(days=visit, seconds=position)
        readings = [reading(rank, position + 1, 20 * (visit % 2)) for rank in ranks]
        return "readings", {"at": at, "celsius": 16, "readings": readings}

    with organ_with(voicer, ranks, PIPES, ENTRIES, post) as organ:
        check_total(voicer, organ, lapsed=len(ranks) * PIPES)


def run(*checks):
    server = start()
    try:
        token = call("POST", "/join", {"name": "ann", "password": "a long password"})["token"]

        def ann(method, path, body=None, status=200):
            return call(method, path, body, status, token)

        for check in checks:
            check(ann)
    finally:
        server.kill()
        server.wait()


if __name__ == "__main__":
    run(cathedral, staggered)
