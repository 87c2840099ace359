#!/usr/bin/env python3
"""Discards and thins large files partway through their downloads.

This needs real sockets, since a scene's client reads a whole file at once.
"""
import http.client
import time

from built_server import LOGIN, call, connect, headers, start

MIB = 1 << 20
RUNS = "/groups/aero/runs"


def create_run(run):
    call("POST", RUNS, {"name": run}, 201)
    for step, seconds in [(0, 0), (10, 100), (20, 130), (30, 300), (40, 400)]:
        call("PUT", f"{RUNS}/{run}/checkpoints/{step}?compute_seconds={seconds}", b"x" * 10, 201)


def upload(run, contents, step=25):
    call("PUT", f"{RUNS}/{run}/checkpoints/{step}?compute_seconds=200", contents, 201)


def discard(run, step=25):
    call("DELETE", f"{RUNS}/{run}/checkpoints/{step}")


def set_budget(run, budget):
    proposal = call("POST", f"{RUNS}/{run}/proposal", {"budget_bytes": budget}, 201)
    call("POST", f"{RUNS}/{run}/proposal/{proposal['id']}/accept")


class Download:
    """Reads 1 KB of step 25, and pauses."""

    def __init__(self, run, contents):
        connection = connect()
        connection.request("GET", f"{RUNS}/{run}/checkpoints/25", headers=headers)
        self.response, self.rest = connection.getresponse(), memoryview(contents)[1000:]
        assert self.response.read(1000) == contents[:1000]

    def finishes(self):
        try:
            assert self.response.read() == bytes(self.rest)
        except (http.client.IncompleteRead, ConnectionResetError):
            return False
        return True


def replace_and_thin_a_large_file():
    large = b"airflow " * (25 * MIB)
    for run in ["bad", "thinned"]:
        create_run(run)
        upload(run, large)

    bad, thinned = Download("bad", large), Download("thinned", large)
    discard("bad")
    upload("bad", b"a good copy")
    set_budget("thinned", 50)
    time.sleep(5)
    assert not bad.finishes(), "the rest of a bad file came"
    assert thinned.finishes(), "a thinned file's download was cut off"


server = start()
try:
    headers["authorization"] = "Bearer " + call("POST", "/login", LOGIN)["token"]
    call("POST", "/groups", {"name": "aero", "lead": "root"}, 201)
    replace_and_thin_a_large_file()
finally:
    server.kill()
