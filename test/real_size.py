#!/usr/bin/env python3
"""Tries the built server with real sockets and files: a large checkpoint, and two long runs.

PROGRAM is the server's path, and PORT is a free port. The optional arguments are the size of the
large file in MiB and the number of checkpoints in each long run.
"""
import hashlib
import os
import random
import socket
import sys
import time
from concurrent.futures import ThreadPoolExecutor

from built_server import (
    MIB, Server, connect, create_group, create_run, set_budget, upload, upload_path,
)

FILE_MIB, COUNT = map(int, sys.argv[1:] or [300, 2000])
MAX_COUNT = 100_000
MAX_NUMBER = 10**15

# The names and the step are in every row's key, so the longest ones make the most work.
GROUP, LONG, LIVE = "g" * 100, "r" * 100, "s" * 100
STEPS = range(MAX_NUMBER - COUNT, MAX_NUMBER)


def timed(label, work):
    began = time.monotonic()
    result = work()
    print(f"{label}: {time.monotonic() - began:.2f} s", flush=True)
    return result


def upload_large_file(client, run):
    """Sends a file of unstated length, and returns its hash."""
    digest, block = hashlib.sha256(), random.Random(1).randbytes(MIB - 8)

    def chunks():
        for number in range(FILE_MIB):
            chunk = number.to_bytes(8, "big") + block
            digest.update(chunk)
            yield chunk

    saved = upload(client, run, 0, 0, chunks())
    assert (saved["bytes"], saved["sha256"]) == (FILE_MIB * MIB, digest.hexdigest())
    return digest.hexdigest()


def upload_half_a_file(client, run):
    connection = client.send("PUT", upload_path(run, 1, 1), b"half", {"content-length": "8"})
    connection.sock.shutdown(socket.SHUT_WR)
    while connection.sock.recv(4096):
        pass
    client.call("GET", f"{run}/checkpoints/1", status=404)


def download_large_file(client, run):
    """Returns its hash."""
    response, digest = client.send("GET", f"{run}/checkpoints/0").getresponse(), hashlib.sha256()
    while chunk := response.read(MIB):
        digest.update(chunk)
    return digest.hexdigest()


def upload_steps(client, run, steps, times, sizes, byte=b"x", jobs=16):
    """Returns the steps that these uploads displaced."""

    def job(first):
        connection, displaced = connect(), []
        for step in steps[first::jobs]:
            contents = byte * sizes[step]
            reply = upload(client, run, step, times[step], contents, connection=connection)
            displaced += reply["discarded"]
        return displaced

    with ThreadPoolExecutor(jobs) as pool:
        return sum(pool.map(job, range(jobs)), [])


def upload_long_run(lead, run, times, sizes):
    assert upload_steps(lead, run, STEPS, times, sizes) == []
    if COUNT == MAX_COUNT:
        refusal = upload(lead, run, MAX_NUMBER, MAX_NUMBER, b"x", status=409)
        assert refusal["error"] == "too_many_checkpoints"


def thin_long_run(lead, run, times, sizes):
    budget = 20_000  # which discards nearly all of them
    path = f"{run}/proposal"
    proposal = timed("propose", lambda: lead.call("POST", path, {"budget_bytes": budget}, 201))
    retained = set(proposal["retain"])
    assert sorted(proposal["retain"] + proposal["discard"]) == list(STEPS)
    assert {STEPS[0], STEPS[-1]} <= retained
    assert sum(sizes[step] for step in retained) == proposal["retained_bytes"] <= budget

    thinned = timed("accept", lambda: lead.call("POST", f"{path}/{proposal['id']}/accept"))
    assert thinned["stored_bytes"] == proposal["retained_bytes"]
    check_worst(lead, run, retained, times, proposal["worst_recompute_seconds"])
    return len(retained)


def replace_bad_files(lead, run, times, sizes):
    """Discards files from the middle of the full run, all at once, and uploads good copies."""
    bad = STEPS[COUNT // 2 :][:200]

    def discard_all():
        with ThreadPoolExecutor(16) as pool:
            list(pool.map(lambda step: lead.call("DELETE", f"{run}/checkpoints/{step}"), bad))

    timed("200 discards", discard_all)
    assert lead.call("GET", f"{run}/steps/{bad[-1]}")["checkpoint"]["step"] == bad[0] - 1
    refusal = upload(lead, run, bad[0], times[bad[0]], b"x" * sizes[bad[0]], status=409)
    assert refusal["error"] == "discarded_file"
    assert upload_steps(lead, run, bad, times, sizes, b"y") == []


def check_worst(client, run, retained, times, worst):
    costs, source = [], STEPS[0]
    for step in STEPS:
        source = step if step in retained else source
        costs.append(times[step] - times[source])
    worst_step = STEPS[costs.index(max(costs))]
    answer = timed("ask for a step", lambda: client.call("GET", f"{run}/steps/{worst_step}"))
    assert answer["recompute_seconds"] == max(costs) == worst


def auto_thin_long_run(lead, run, times, sizes):
    """Fills a run, overfills it from many jobs at once, and then displaces nearly every file."""
    early, late, last = STEPS[:-33], STEPS[-33:-1], STEPS[-1]
    upload_steps(lead, run, early, times, sizes)
    budget = sum(sizes[step] for step in early)
    set_budget(lead, run, budget)
    lead.call("PUT", f"{run}/auto-thin", {"max_recompute_seconds": MAX_NUMBER})
    displaced = timed("32 uploads that thin", lambda: upload_steps(lead, run, late, times, sizes))

    sizes = {**sizes, last: budget - 20_000}

    def upload_last():
        headers = {"idempotency-key": "last"}
        return upload(lead, run, last, times[last], b"x" * sizes[last], headers=headers)

    reply = timed("displace nearly every file", upload_last)
    assert timed("repeat that upload", upload_last) == reply

    retained = set(STEPS) - set(displaced + reply["discarded"])
    assert {STEPS[0], last} <= retained and len(reply["discarded"]) > COUNT * 0.8
    assert sum(sizes[step] for step in retained) == lead.call("GET", run)["stored_bytes"] <= budget
    check_worst(lead, run, retained, times, reply["worst_recompute_seconds"])
    return len(retained)


def wait_for_files(count):
    deadline = time.monotonic() + 600
    while sum(not name.startswith("-") for name in os.listdir("data/blobs")) != count:
        assert time.monotonic() < deadline, "the discarded files are still on the disk"
        time.sleep(0.5)


with Server() as server:
    lead = create_group(GROUP)
    large, long, live = (create_run(lead, name, GROUP) for name in ["large", LONG, LIVE])
    digest = timed("upload a large file", lambda: upload_large_file(lead, large))
    upload_half_a_file(lead, large)

    # The widest range of times makes for the longest search.
    rng = random.Random(2)
    times = dict(zip(STEPS, sorted(rng.randrange(MAX_NUMBER) for _ in STEPS)))
    sizes = {step: rng.randrange(1, 1000) for step in STEPS}
    timed("upload a long run", lambda: upload_long_run(lead, long, times, sizes))
    replace_bad_files(lead, long, times, sizes)
    retained_count = thin_long_run(lead, long, times, sizes)

    server.kill()
    timed("restart", server.start)
    assert timed("download the large file", lambda: download_large_file(lead, large)) == digest
    timed("free the disk", lambda: wait_for_files(retained_count + 1))

    retained_count += auto_thin_long_run(lead, live, times, sizes)
    timed("free the disk", lambda: wait_for_files(retained_count + 1))

    assert server.stop() == 0
