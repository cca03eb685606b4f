#!/usr/bin/env python3
"""Runs the largest organ, a full logbook and the longest replies through the built server.

It's run in an empty folder, with the program's path in PROGRAM and its address in URL.
"""
import datetime
import http.client
import json
import os
import subprocess
import time
import urllib.parse

RANKS, PIPES, STOPS = 1000, 128, 2000
MAX_RECORDS = 4_000_000
RANKS_IN_A_POST = 250


def start():
    server = subprocess.Popen([os.environ["PROGRAM"]], stdout=subprocess.PIPE)
    assert server.stdout.readline(), "the server didn't start"
    return server


def call(method, path, body=None, status=200, token=None):
    connection = http.client.HTTPConnection(urllib.parse.urlsplit(os.environ["URL"]).netloc)
    headers = {"content-type": "application/json"}
    if token:
        headers["authorization"] = f"Bearer {token}"
    started = time.monotonic()
    connection.request(method, path, None if body is None else json.dumps(body), headers)
    reply = connection.getresponse()
    text = reply.read()
    print(f"{time.monotonic() - started:6.2f} s  {method} {path}: {len(text)} bytes")
    assert reply.status == status, (method, path, reply.status, text[:300])
    return json.loads(text) if text else None


def day(number):
    return f"{datetime.date(2020, 1, 1) + datetime.timedelta(number)}T10:00:00Z"


def readings(number, ranks):
    """Every pipe drifts a cent a day, and its neighbours go the other way."""
    celsius = 10 + number % 15

    def hertz(pipe):
        cents = 100 * (pipe - 70) + 3 * (celsius - 16) + (number if pipe % 2 else -number)
        return round(440 * 2 ** (cents / 1200), 5)

    pipes = [(pipe, hertz(pipe)) for pipe in range(1, PIPES + 1)]
    found = [{"rank": rank, "pipe": pipe, "hz": hz} for rank in ranks for pipe, hz in pipes]
    return {"at": day(number), "celsius": celsius, "readings": found}


def main():
    ranks = [f"Rank {number}" for number in range(RANKS)]
    description = {
        "name": "The largest",
        "tuning": {"a4_hz": 440, "celsius": 16},
        "ranks": {
            rank: {"pipes": PIPES, "lowest_note": "C-1", "cents_per_degree": 3} for rank in ranks
        },
        "stops": {
            f"Stop {stop}": [
                {"rank": ranks[(stop + draw) % RANKS], "last_key": PIPES}
                for draw in range(64 if stop < 20 else 2)
            ]
            for stop in range(STOPS)
        },
    }

    server = start()
    try:
        login = {"name": "ann", "password": "a long password"}
        token = call("POST", "/join", login)["token"]

        def voicer(method, path, body=None, status=200):
            return call(method, path, body, status, token)

        organ = "/organs/" + voicer("POST", "/organs", description, 201)["id"]
        every_stop = {"at": day(-1), "pipes": [{"stop": stop} for stop in description["stops"]]}
        adjusted = voicer("POST", f"{organ}/adjustments", every_stop, 201)["pipes_adjusted"]
        assert adjusted == RANKS * PIPES

        posts = (MAX_RECORDS - adjusted) // (RANKS_IN_A_POST * PIPES)
        for post in range(posts + 1):
            number, first = divmod(post * RANKS_IN_A_POST, RANKS)
            body = readings(number, ranks[first:first + RANKS_IN_A_POST])
            voicer("POST", f"{organ}/readings", body, 201 if post < posts else 409)

        server.kill()
        server.wait()
        server = start()

        jobs = voicer("GET", f"{organ}/work-list")["jobs"]
        assert len(jobs) == RANKS * PIPES and abs(jobs[0]["cents"]) == 30
        assert len(voicer("GET", f"{organ}/track-record")["pipes"]) == RANKS * PIPES
        link = voicer("POST", f"{organ}/church-link", None, 201)["path"]
        total = call("GET", link)["total"]
        assert total["pipes"] == total["wandering"] == RANKS * PIPES
        assert len(voicer("GET", f"{organ}/pipes?stop=Stop+0")["pipes"]) == 64 * PIPES
        assert len(voicer("GET", f"{organ}/history?rank=Rank+0&pipe=1")["events"]) == 32
        assert len(voicer("GET", f"{organ}/logbook?limit=200")["entries"]) == posts + 1
        voicer("PUT", organ, description)
        voicer("DELETE", organ, None, 204)
    finally:
        server.kill()
        server.wait()


if __name__ == "__main__":
    main()
