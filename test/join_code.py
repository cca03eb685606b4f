#!/usr/bin/env python3
"""Starts the built server with real settings for JOIN_CODE, including an empty one."""
import os
import subprocess

from harness import Server, stranger

for short in ["eight-feet-open", ""]:
    os.environ["JOIN_CODE"] = short
    ended = subprocess.run([os.environ["PROGRAM"]], capture_output=True, text=True, timeout=60)
    assert ended.returncode == 2 and ended.stdout == "", ended
    assert "JOIN_CODE" in ended.stderr and "eight-feet" not in ended.stderr, ended

os.environ["JOIN_CODE"] = "sixteen-feet-open"
with Server():
    bob = {"name": "bob", "password": "a long password"}
    assert stranger.post("/join", bob, 403)["error"] == "wrong_code"

    # This is about as long as a request's body may be.
    assert stranger.post("/join", {**bob, "code": "x" * 65_000}, 403)["error"] == "wrong_code"
    assert stranger.post("/join", {**bob, "code": "sixteen-feet-open"}, 200)["token"]
