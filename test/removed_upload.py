#!/usr/bin/env python3
"""Removes a member partway through large uploads, and looks at what they leave on the disk."""
import pathlib
import threading
import time

from built_server import LOGIN, call, connect, headers, start

MIB = 1 << 20
RUN = "/groups/aero/runs/wing"
PASSWORD = "his own password"


def add_job(name):
    """Adds an engineer, and returns the headers that their job sends."""
    token = call("POST", "/join", {"name": name, "password": PASSWORD})["token"]
    call("PUT", f"/groups/aero/members/{name}", {"role": "engineer"}, 204)
    lead, headers["authorization"] = headers["authorization"], f"Bearer {token}"
    key = call("POST", "/keys", {"label": "job", "password": PASSWORD}, 201)["key"]
    headers["authorization"] = lead
    return {"authorization": f"Bearer {key}"}


def begin_upload(step, seconds, sent_headers):
    connection = connect()
    connection.request("PUT", f"{RUN}/checkpoints/{step}?compute_seconds={seconds}", None, sent_headers)
    return connection


def send_chunk(connection, size):
    connection.send(b"%x\r\n" % size + b"x" * size + b"\r\n")


def keep_sending(connection):
    try:
        for _ in range(1000):
            send_chunk(connection, MIB)
            time.sleep(0.01)
    except OSError:
        pass


def has_failed(connection):
    connection.sock.settimeout(0.1)
    try:
        return connection.getresponse().status >= 400
    except ConnectionError:
        return True
    except TimeoutError:
        return False


def bytes_on_disk():
    return sum(path.stat().st_size for path in pathlib.Path("data/blobs").rglob("*") if path.is_file())


server = start()
try:
    headers["authorization"] = "Bearer " + call("POST", "/login", LOGIN)["token"]
    call("POST", "/groups", {"name": "aero", "lead": "root"}, 201)
    call("POST", "/groups/aero/runs", {"name": "wing"}, 201)
    for step, seconds in [(0, 0), (10, 100), (20, 130), (30, 300), (40, 400)]:
        call("PUT", f"{RUN}/checkpoints/{step}?compute_seconds={seconds}", b"x" * 10, 201)

    bos_job = {**add_job("bo"), "transfer-encoding": "chunked"}
    slow = begin_upload(50, 450, {**add_job("cy"), "content-length": "10"})
    slow.send(b"12345")
    silent, busy = begin_upload(45, 400, bos_job), begin_upload(46, 400, bos_job)
    send_chunk(silent, 50 * MIB)
    threading.Thread(target=keep_sending, args=[busy], daemon=True).start()
    deadline = time.monotonic() + 60
    while bytes_on_disk() < 50 * MIB:
        assert time.monotonic() < deadline, "the uploads didn't reach the disk"
        time.sleep(0.1)

    call("DELETE", "/groups/aero/members/bo", status=204)
    time.sleep(5)
    assert has_failed(silent) and has_failed(busy), "a removed member's upload is still open"
    assert bytes_on_disk() < 1000, "a removed member's upload is still on the disk"

    slow.send(b"67890")
    assert slow.getresponse().status == 201, "a member's slow upload was cut off"
    assert call("GET", RUN)["stored_bytes"] == 60
finally:
    server.kill()
