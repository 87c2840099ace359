#!/usr/bin/env python3
"""Discards and thins large files partway through their downloads.

This needs real sockets, since a scene's client reads a whole file at once.
"""
import http.client
import itertools
import time

from built_server import LOGIN, call, connect, headers, start

MIB = 1 << 20
RUNS = "/groups/aero/runs"


def create_run(run):
    call("POST", RUNS, {"name": run}, 201)
    for step, seconds in [(0, 0), (10, 100), (20, 130), (30, 300), (40, 400)]:
        call("PUT", f"{RUNS}/{run}/checkpoints/{step}?compute_seconds={seconds}", b"x" * 10, 201)


def upload(run, contents, step=25):
    call("PUT", f"{RUNS}/{run}/checkpoints/{step}?compute_seconds=200", contents, 201)


def discard(run, step=25):
    call("DELETE", f"{RUNS}/{run}/checkpoints/{step}")


def set_budget(run, budget):
    proposal = call("POST", f"{RUNS}/{run}/proposal", {"budget_bytes": budget}, 201)
    call("POST", f"{RUNS}/{run}/proposal/{proposal['id']}/accept")


class Download:
    """Reads 1 KB of step 25, and pauses."""

    def __init__(self, run, contents):
        self.path, self.rest = f"{RUNS}/{run}/checkpoints/25", memoryview(contents)[1000:]
        self.ask(headers)
        assert self.response.read(1000) == contents[:1000]

    def ask(self, sent_headers):
        connection = connect()
        connection.request("GET", self.path, headers=sent_headers)
        self.response = connection.getresponse()

    def resumed(self):
        self.ask({**headers, "range": "bytes=1000-", "if-range": self.response.headers["etag"]})
        assert self.response.status == 206
        return self

    def finishes(self):
        try:
            assert self.response.read() == bytes(self.rest)
        except (http.client.IncompleteRead, ConnectionResetError):
            return False
        return True


def replace_and_thin_a_large_file():
    large = b"airflow " * (25 * MIB)
    for run in ["bad", "thinned"]:
        create_run(run)
        upload(run, large)

    bad, thinned = Download("bad", large), Download("thinned", large)
    discard("bad")
    upload("bad", b"a good copy")
    set_budget("thinned", 50)
    time.sleep(5)
    assert not bad.finishes(), "the rest of a bad file came"
    assert thinned.finishes(), "a thinned file's download was cut off"


def act_out(run, events, file):
    """Returns whether these events had a lead discard this file from step 25."""
    held, is_bad = file, False
    for event in events:
        if event == "discard":
            discard(run)
            is_bad = is_bad or held == file
        elif event == "thin":
            set_budget(run, 20)
            set_budget(run, 10**15)
        else:
            held = file if event == "restore" else b"another file"
            upload(run, held)
    return is_bad


def try_every_history():
    """Step 25 loses its file, may get one back, and may lose that too, in each way there is."""
    file = b"airflow " * (3 * MIB)  # more than a socket's buffers hold
    turns = [["discard", "thin"], ["restore", "replace"], ["discard", "thin"]]
    downloads = []
    for count in range(len(turns) + 1):
        for events in itertools.product(*turns[:count]):
            if events[:2] == ("discard", "restore"):
                continue  # That upload is refused.

            run = "-".join(["wing", *events])
            create_run(run)
            upload(run, file)
            begun = [Download(run, file), Download(run, file).resumed()]

            # The same bytes at another step don't count.
            upload(run, file, step=26)
            discard(run, step=26)
            is_bad = act_out(run, events, file)
            downloads += [(run, download, is_bad) for download in begun]

    time.sleep(5)
    wrong = {run for run, download, is_bad in downloads if download.finishes() == is_bad}
    assert not wrong, f"these runs' downloads ended the wrong way: {sorted(wrong)}"


server = start()
try:
    headers["authorization"] = "Bearer " + call("POST", "/login", LOGIN)["token"]
    call("POST", "/groups", {"name": "aero", "lead": "root"}, 201)
    try_every_history()
    replace_and_thin_a_large_file()
finally:
    server.kill()
