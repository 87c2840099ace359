#!/usr/bin/env python3
"""Takes away readers' access in each way there is, partway through their downloads.

This needs real sockets, since a scene's client reads a whole file at once.
"""
import time

from built_server import (
    MIB, Download, Server, add_member, create_group, create_job, create_run, upload,
)

FILE = b"airflow " * (8 * MIB)  # far more than a socket's buffers hold

with Server():
    lead = create_group()
    wing = create_run(lead, "wing")
    upload(lead, wing, 1, 1, FILE)

    eve, bo, cy = add_member(lead, "eve"), add_member(lead, "bo"), add_member(lead, "cy", "lead")
    eves_job, bos_job = create_job(eve), create_job(bo)
    removed, removed_job = Download(eve, wing, 1, FILE), Download(eves_job, wing, 1, FILE)
    logged_out, revoked_job = Download(bo, wing, 1, FILE), Download(bos_job, wing, 1, FILE)
    demoted, untouched = Download(cy, wing, 1, FILE), Download(lead, wing, 1, FILE)

    [bos_key] = bo.call("GET", "/keys")["keys"]
    bo.call("DELETE", f"/keys/{bos_key['id']}", status=204)
    bo.call("POST", "/logout", status=204)
    lead.call("PUT", "/groups/aero/members/cy", {"role": "engineer"}, 204)
    lead.call("DELETE", "/groups/aero/members/eve", status=204)

    time.sleep(5)
    assert not removed.finishes(), "a removed member got the rest of the file"
    assert not removed_job.finishes(), "a removed member's job got the rest of the file"

    # The library checks a stream's sign-in every 30 s.
    time.sleep(30)
    assert not logged_out.finishes(), "an ended session got the rest of the file"
    assert not revoked_job.finishes(), "a revoked key got the rest of the file"
    assert demoted.finishes() and untouched.finishes(), "a member's download was cut off"
