#!/usr/bin/env python3
"""Tries the built server with real sockets and files: a large checkpoint, and a long run.

PROGRAM is the server's path, and PORT is a free port. The optional arguments are the size of the
large file in MiB and the number of checkpoints in the long run.
"""
import hashlib
import os
import random
import socket
import sys
import time
from concurrent.futures import ThreadPoolExecutor

from built_server import LOGIN, call, connect, headers, start

FILE_MIB, COUNT = map(int, sys.argv[1:] or [300, 2000])
MAX_COUNT = 100_000
MAX_NUMBER = 10**15
RUNS = "/groups/aero/runs"


def timed(label, work):
    began = time.monotonic()
    result = work()
    print(f"{label}: {time.monotonic() - began:.2f} s", flush=True)
    return result


def upload_large_file():
    """Sends a file of unstated length, and returns its hash."""
    digest, block = hashlib.sha256(), random.Random(1).randbytes((1 << 20) - 8)

    def chunks():
        for number in range(FILE_MIB):
            chunk = number.to_bytes(8, "big") + block
            digest.update(chunk)
            yield chunk

    call("POST", RUNS, {"name": "large"}, 201)
    saved = call("PUT", f"{RUNS}/large/checkpoints/0?compute_seconds=0", chunks(), 201)
    assert (saved["bytes"], saved["sha256"]) == (FILE_MIB << 20, digest.hexdigest())
    return digest.hexdigest()


def upload_half_a_file():
    connection = connect()
    path = f"{RUNS}/large/checkpoints/1?compute_seconds=1"
    connection.request("PUT", path, b"half", {**headers, "content-length": "8"})
    connection.sock.shutdown(socket.SHUT_WR)
    while connection.sock.recv(4096):
        pass
    call("GET", f"{RUNS}/large/checkpoints/1", status=404)


def download_large_file():
    connection, digest = connect(), hashlib.sha256()
    connection.request("GET", f"{RUNS}/large/checkpoints/0", headers=headers)
    response = connection.getresponse()
    while chunk := response.read(1 << 20):
        digest.update(chunk)
    return digest.hexdigest()


def upload_long_run(times, sizes, jobs=16):
    def job(first):
        connection = connect()
        for step in range(first, COUNT, jobs):
            path = f"{RUNS}/long/checkpoints/{step}?compute_seconds={times[step]}"
            call("PUT", path, b"x" * sizes[step], 201, connection)

    call("POST", RUNS, {"name": "long"}, 201)
    with ThreadPoolExecutor(jobs) as pool:
        list(pool.map(job, range(jobs)))
    if COUNT == MAX_COUNT:
        path = f"{RUNS}/long/checkpoints/{COUNT}?compute_seconds={MAX_NUMBER}"
        assert call("PUT", path, b"x", 409)["error"] == "too_many_checkpoints"


def thin_long_run(times, sizes):
    budget = sum(sizes) // 100
    path = f"{RUNS}/long/proposal"
    proposal = timed("propose", lambda: call("POST", path, {"budget_bytes": budget}, 201))
    retained = set(proposal["retain"])
    assert sorted(proposal["retain"] + proposal["discard"]) == list(range(COUNT))
    assert {0, COUNT - 1} <= retained
    assert sum(sizes[step] for step in retained) == proposal["retained_bytes"] <= budget

    run = timed("accept", lambda: call("POST", f"{path}/{proposal['id']}/accept"))
    assert run["stored_bytes"] == proposal["retained_bytes"]

    costs, source = [], 0
    for step in range(COUNT):
        source = step if step in retained else source
        costs.append(times[step] - times[source])
    worst_step = costs.index(max(costs))
    answer = timed("ask for a step", lambda: call("GET", f"{RUNS}/long/steps/{worst_step}"))
    assert answer["recompute_seconds"] == max(costs) == proposal["worst_recompute_seconds"]
    return len(retained)


def wait_for_files(count):
    deadline = time.monotonic() + 600
    while sum(not name.startswith("-") for name in os.listdir("data/blobs")) != count:
        assert time.monotonic() < deadline, "the discarded files are still on the disk"
        time.sleep(0.5)


server = start()
try:
    headers["authorization"] = "Bearer " + call("POST", "/login", LOGIN)["token"]
    call("POST", "/groups", {"name": "aero", "lead": "root"}, 201)
    digest = timed("upload a large file", upload_large_file)
    upload_half_a_file()

    # The widest range of times makes for the longest search.
    rng = random.Random(2)
    times = sorted(rng.randrange(MAX_NUMBER) for _ in range(COUNT))
    sizes = [rng.randrange(1, 1000) for _ in range(COUNT)]
    timed("upload a long run", lambda: upload_long_run(times, sizes))
    retained_count = thin_long_run(times, sizes)

    server.kill()
    server.wait()
    server = timed("restart", start)
    assert timed("download the large file", download_large_file) == digest
    timed("free the disk", lambda: wait_for_files(retained_count + 1))

    server.terminate()
    assert server.wait(30) == 0
finally:
    server.kill()
