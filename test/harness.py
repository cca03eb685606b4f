"""What the scripts in this folder share. It has no `#!` line, so it isn't run as a test itself.

Each script is run in an empty folder, with the built program's path in PROGRAM and its address in
URL.
"""
import concurrent.futures
import contextlib
import datetime
import http.client
import io
import json
import os
import subprocess
import time
import urllib.parse

# The service's limits: on an organ's ranks and stops, a rank's pipes and a stop's runs, and on one
# voicer's entries and records.
MAX_RANKS, MAX_STOPS, MAX_PIPES, MAX_RUNS = 1000, 2000, 128, 64
MAX_ENTRIES, MAX_RECORDS = 20_000, 4_000_000

RANKS_IN_A_POST = 250  # A post has room to read every pipe of this many of the largest ranks.
TRIES = 5  # A busy machine can hold up any request, so one quick try in this many is enough.


class Server:
    """Runs the built program for the length of a `with` block."""

    def __enter__(self):
        self.start()
        return self

    def __exit__(self, *_):
        self.kill()

    def start(self):
        self.process = subprocess.Popen([os.environ["PROGRAM"]], stdout=subprocess.PIPE)
        assert self.process.stdout.readline(), "the server didn't start"

    def kill(self):
        self.process.kill()
        self.process.wait()

    def restart(self):
        self.kill()
        self.start()


class Client:
    """Calls the server as the voicer who has this token, or as a stranger."""

    def __init__(self, token=None):
        self.headers = {"content-type": "application/json"}
        if token:
            self.headers["authorization"] = f"Bearer {token}"

    def call(self, method, path, body=None, status=200):
        connection = http.client.HTTPConnection(urllib.parse.urlsplit(os.environ["URL"]).netloc)
        started = time.monotonic()
        connection.request(method, path, None if body is None else json.dumps(body), self.headers)
        reply = connection.getresponse()
        text = reply.read()
        print(f"{time.monotonic() - started:6.2f} s  {method} {path}: {len(text)} bytes")
        assert reply.status == status, (method, path, reply.status, text[:300])
        return json.loads(text) if text else None

    def get(self, path):
        return self.call("GET", path)

    def post(self, path, body=None, status=201):
        return self.call("POST", path, body, status)

    def put(self, path, body, status=200):
        return self.call("PUT", path, body, status)

    def delete(self, path):
        self.call("DELETE", path, status=204)

    def register(self, description):
        """Returns the new organ's path."""
        return "/organs/" + self.post("/organs", description)["id"]

    def fill_logbook(self, organ, count, post):
        """Sends posts eight at a time. `post` gives each one's route and body by its number."""

        def send(number):
            route, body = post(number)
            self.post(f"{organ}/{route}", body)

        with quietly(), concurrent.futures.ThreadPoolExecutor(8) as pool:
            list(pool.map(send, range(count)))

    def church_summary(self, organ):
        return stranger.get(self.post(f"{organ}/church-link")["path"])

    def check_standings(self, organ, **counts):
        """Checks the track record's total, and that the church is given the same."""
        total = {"wont_stay_tuned": 0, "lapsed": 0, "held": 0, "untried": 0, **counts}
        assert self.get(f"{organ}/track-record")["total"] == total
        assert self.church_summary(organ)["track_record"]["total"] == total


stranger = Client()


def join(name):
    login = {"name": name, "password": "a long password"}
    return Client(stranger.post("/join", login, 200)["token"])


def quietly():
    """Stops each call from being printed, for the length of a `with` block."""
    return contextlib.redirect_stdout(io.StringIO())


def numbered(count):
    """Short names for so many ranks or stops."""
    return [f"{number}" for number in range(count)]


def describe(ranks, pipes=MAX_PIPES, stops=None):
    """An organ whose ranks have these names, and are all alike."""
    rank = {"pipes": pipes, "lowest_note": "C-1", "cents_per_degree": 3}
    return {
        "name": "A",
        "tuning": {"a4_hz": 440, "celsius": 16},
        "ranks": {name: dict(rank) for name in ranks},
        "stops": stops or {},
    }


def reading(rank, pipe, cents, celsius=16):
    """A reading of a pipe of such an organ, so many cents from its target. Pipe 70 is A4."""
    above_a4 = 100 * (pipe - 70) + 3 * (celsius - 16) + cents
    return {"rank": rank, "pipe": pipe, "hz": round(440 * 2 ** (above_a4 / 1200), 5)}


def after(**since):
    """The time that's so many days, hours, minutes or seconds after the start of 2024."""
    return (datetime.datetime(2024, 1, 1) + datetime.timedelta(**since)).isoformat() + "Z"
