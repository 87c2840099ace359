#!/usr/bin/env python3
"""Removes a member partway through large uploads, and looks at what they leave on the disk."""
import pathlib
import threading
import time

from built_server import (
    MIB, Server, add_member, create_five_step_run, create_group, create_job, upload_path,
)

CHUNKED = {"transfer-encoding": "chunked"}


def send_chunk(connection, size):
    connection.send(b"%x\r\n" % size + b"x" * size + b"\r\n")


def keep_sending(connection):
    try:
        for _ in range(1000):
            send_chunk(connection, MIB)
            time.sleep(0.01)
    except OSError:
        pass


def has_failed(connection):
    connection.sock.settimeout(0.1)
    try:
        return connection.getresponse().status >= 400
    except ConnectionError:
        return True
    except TimeoutError:
        return False


def bytes_on_disk():
    paths = pathlib.Path("data/blobs").rglob("*")
    return sum(path.stat().st_size for path in paths if path.is_file())


with Server():
    lead = create_group()
    wing = create_five_step_run(lead, "wing")
    bos_job, cys_job = create_job(add_member(lead, "bo")), create_job(add_member(lead, "cy"))

    slow = cys_job.send("PUT", upload_path(wing, 50, 450), headers={"content-length": "10"})
    slow.send(b"12345")
    silent = bos_job.send("PUT", upload_path(wing, 45, 400), headers=CHUNKED)
    busy = bos_job.send("PUT", upload_path(wing, 46, 400), headers=CHUNKED)
    send_chunk(silent, 50 * MIB)
    threading.Thread(target=keep_sending, args=[busy], daemon=True).start()
    deadline = time.monotonic() + 60
    while bytes_on_disk() < 50 * MIB:
        assert time.monotonic() < deadline, "the uploads didn't reach the disk"
        time.sleep(0.1)

    lead.call("DELETE", "/groups/aero/members/bo", status=204)
    time.sleep(5)
    assert has_failed(silent) and has_failed(busy), "a removed member's upload is still open"
    assert bytes_on_disk() < 1000, "a removed member's upload is still on the disk"

    slow.send(b"67890")
    assert slow.getresponse().status == 201, "a member's slow upload was cut off"
    assert lead.call("GET", wing)["stored_bytes"] == 60
