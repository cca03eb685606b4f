#!/usr/bin/env python3
"""Starts the built server with real settings for JOIN_CODE, including an empty one.

It's run as largest.py is.
"""
import os
import subprocess

from largest import call, start

for short in ["eight-feet-open", ""]:
    os.environ["JOIN_CODE"] = short
    ended = subprocess.run([os.environ["PROGRAM"]], capture_output=True, text=True, timeout=60)
    assert ended.returncode == 2 and ended.stdout == "", ended
    assert "JOIN_CODE" in ended.stderr and "eight-feet" not in ended.stderr, ended

os.environ["JOIN_CODE"] = "sixteen-feet-open"
server = start()
try:
    bob = {"name": "bob", "password": "a long password"}
    assert call("POST", "/join", bob, 403)["error"] == "wrong_code"

    # This is about as long as a request's body may be.
    assert call("POST", "/join", {**bob, "code": "x" * 65_000}, 403)["error"] == "wrong_code"
    assert call("POST", "/join", {**bob, "code": "sixteen-feet-open"})["token"]
finally:
    server.kill()
    server.wait()
