#!/usr/bin/env python3
"""Tries the built server with real sockets and files: a large checkpoint, and two long runs.

PROGRAM is the server's path, and PORT is a free port. The optional arguments are the size of the
large file in MiB and the number of checkpoints in each long run.
"""
import hashlib
import os
import random
import socket
import sys
import time
from concurrent.futures import ThreadPoolExecutor

from built_server import LOGIN, call, connect, headers, start

FILE_MIB, COUNT = map(int, sys.argv[1:] or [300, 2000])
MAX_COUNT = 100_000
MAX_NUMBER = 10**15

# The names and the step are in every row's key, so the longest ones make the most work.
GROUP, LONG, LIVE = "g" * 100, "r" * 100, "s" * 100
STEPS = range(MAX_NUMBER - COUNT, MAX_NUMBER)
RUNS = f"/groups/{GROUP}/runs"


def timed(label, work):
    began = time.monotonic()
    result = work()
    print(f"{label}: {time.monotonic() - began:.2f} s", flush=True)
    return result


def upload_large_file():
    """Sends a file of unstated length, and returns its hash."""
    digest, block = hashlib.sha256(), random.Random(1).randbytes((1 << 20) - 8)

    def chunks():
        for number in range(FILE_MIB):
            chunk = number.to_bytes(8, "big") + block
            digest.update(chunk)
            yield chunk

    call("POST", RUNS, {"name": "large"}, 201)
    saved = call("PUT", f"{RUNS}/large/checkpoints/0?compute_seconds=0", chunks(), 201)
    assert (saved["bytes"], saved["sha256"]) == (FILE_MIB << 20, digest.hexdigest())
    return digest.hexdigest()


def upload_half_a_file():
    connection = connect()
    path = f"{RUNS}/large/checkpoints/1?compute_seconds=1"
    connection.request("PUT", path, b"half", {**headers, "content-length": "8"})
    connection.sock.shutdown(socket.SHUT_WR)
    while connection.sock.recv(4096):
        pass
    call("GET", f"{RUNS}/large/checkpoints/1", status=404)


def download_large_file():
    connection, digest = connect(), hashlib.sha256()
    connection.request("GET", f"{RUNS}/large/checkpoints/0", headers=headers)
    response = connection.getresponse()
    while chunk := response.read(1 << 20):
        digest.update(chunk)
    return digest.hexdigest()


def upload_steps(run, steps, times, sizes, byte=b"x", jobs=16):
    """Returns the steps that these uploads displaced."""

    def job(first):
        connection, displaced = connect(), []
        for step in steps[first::jobs]:
            path = f"{RUNS}/{run}/checkpoints/{step}?compute_seconds={times[step]}"
            displaced += call("PUT", path, byte * sizes[step], 201, connection)["discarded"]
        return displaced

    with ThreadPoolExecutor(jobs) as pool:
        return sum(pool.map(job, range(jobs)), [])


def upload_long_run(times, sizes):
    call("POST", RUNS, {"name": LONG}, 201)
    assert upload_steps(LONG, STEPS, times, sizes) == []
    if COUNT == MAX_COUNT:
        path = f"{RUNS}/{LONG}/checkpoints/{MAX_NUMBER}?compute_seconds={MAX_NUMBER}"
        assert call("PUT", path, b"x", 409)["error"] == "too_many_checkpoints"


def thin_long_run(times, sizes):
    budget = 20_000  # which discards nearly all of them
    path = f"{RUNS}/{LONG}/proposal"
    proposal = timed("propose", lambda: call("POST", path, {"budget_bytes": budget}, 201))
    retained = set(proposal["retain"])
    assert sorted(proposal["retain"] + proposal["discard"]) == list(STEPS)
    assert {STEPS[0], STEPS[-1]} <= retained
    assert sum(sizes[step] for step in retained) == proposal["retained_bytes"] <= budget

    run = timed("accept", lambda: call("POST", f"{path}/{proposal['id']}/accept"))
    assert run["stored_bytes"] == proposal["retained_bytes"]
    check_worst(LONG, retained, times, proposal["worst_recompute_seconds"])
    return len(retained)


def replace_bad_files(times, sizes):
    """Discards files from the middle of the full run, all at once, and uploads good copies."""
    run, bad = f"{RUNS}/{LONG}", STEPS[COUNT // 2 :][:200]

    def discard_all():
        with ThreadPoolExecutor(16) as pool:
            list(pool.map(lambda step: call("DELETE", f"{run}/checkpoints/{step}"), bad))

    timed("200 discards", discard_all)
    assert call("GET", f"{run}/steps/{bad[-1]}")["checkpoint"]["step"] == bad[0] - 1
    path = f"{run}/checkpoints/{bad[0]}?compute_seconds={times[bad[0]]}"
    assert call("PUT", path, b"x" * sizes[bad[0]], 409)["error"] == "discarded_file"
    assert upload_steps(LONG, bad, times, sizes, b"y") == []


def check_worst(run, retained, times, worst):
    costs, source = [], STEPS[0]
    for step in STEPS:
        source = step if step in retained else source
        costs.append(times[step] - times[source])
    worst_step = STEPS[costs.index(max(costs))]
    answer = timed("ask for a step", lambda: call("GET", f"{RUNS}/{run}/steps/{worst_step}"))
    assert answer["recompute_seconds"] == max(costs) == worst


def auto_thin_long_run(times, sizes):
    """Fills a run, overfills it from many jobs at once, and then displaces nearly every file."""
    run, (early, late, last) = f"{RUNS}/{LIVE}", (STEPS[:-33], STEPS[-33:-1], STEPS[-1])
    call("POST", RUNS, {"name": LIVE}, 201)
    upload_steps(LIVE, early, times, sizes)
    budget = sum(sizes[step] for step in early)
    proposal = call("POST", f"{run}/proposal", {"budget_bytes": budget}, 201)
    call("POST", f"{run}/proposal/{proposal['id']}/accept")
    call("PUT", f"{run}/auto-thin", {"max_recompute_seconds": MAX_NUMBER})
    displaced = timed("32 uploads that thin", lambda: upload_steps(LIVE, late, times, sizes))

    sizes = {**sizes, last: budget - 20_000}
    path, body = f"{run}/checkpoints/{last}?compute_seconds={times[last]}", b"x" * sizes[last]
    headers["idempotency-key"] = "last"
    reply = timed("displace nearly every file", lambda: call("PUT", path, body, 201))
    assert timed("repeat that upload", lambda: call("PUT", path, body, 201)) == reply
    del headers["idempotency-key"]

    retained = set(STEPS) - set(displaced + reply["discarded"])
    assert {STEPS[0], last} <= retained and len(reply["discarded"]) > COUNT * 0.8
    assert sum(sizes[step] for step in retained) == call("GET", run)["stored_bytes"] <= budget
    check_worst(LIVE, retained, times, reply["worst_recompute_seconds"])
    return len(retained)


def wait_for_files(count):
    deadline = time.monotonic() + 600
    while sum(not name.startswith("-") for name in os.listdir("data/blobs")) != count:
        assert time.monotonic() < deadline, "the discarded files are still on the disk"
        time.sleep(0.5)


server = start()
try:
    headers["authorization"] = "Bearer " + call("POST", "/login", LOGIN)["token"]
    call("POST", "/groups", {"name": GROUP, "lead": "root"}, 201)
    digest = timed("upload a large file", upload_large_file)
    upload_half_a_file()

    # The widest range of times makes for the longest search.
    rng = random.Random(2)
    times = dict(zip(STEPS, sorted(rng.randrange(MAX_NUMBER) for _ in STEPS)))
    sizes = {step: rng.randrange(1, 1000) for step in STEPS}
    timed("upload a long run", lambda: upload_long_run(times, sizes))
    replace_bad_files(times, sizes)
    retained_count = thin_long_run(times, sizes)

    server.kill()
    server.wait()
    server = timed("restart", start)
    assert timed("download the large file", download_large_file) == digest
    timed("free the disk", lambda: wait_for_files(retained_count + 1))

    retained_count += auto_thin_long_run(times, sizes)
    timed("free the disk", lambda: wait_for_files(retained_count + 1))

    server.terminate()
    assert server.wait(30) == 0
finally:
    server.kill()
