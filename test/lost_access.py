#!/usr/bin/env python3
"""Takes away readers' access in each way there is, partway through their downloads.

This needs real sockets, since a scene's client reads a whole file at once.
"""
import http.client
import time

from built_server import LOGIN, call, connect, headers, start

FILE = b"airflow " * (8 << 20)  # far more than a socket's buffers hold
RUN = "/groups/aero/runs/wing"
PASSWORD = "her own password"


def act_as(token):
    headers["authorization"] = f"Bearer {token}"


def add_member(name, role="engineer"):
    token = call("POST", "/join", {"name": name, "password": PASSWORD})["token"]
    call("PUT", f"/groups/aero/members/{name}", {"role": role}, 204)
    return token


def create_key(token):
    act_as(token)
    return call("POST", "/keys", {"label": "job", "password": PASSWORD}, 201)


def begin_download(token):
    connection = connect()
    connection.request("GET", f"{RUN}/checkpoints/1", headers={"authorization": f"Bearer {token}"})
    response = connection.getresponse()
    assert response.status == 200
    return response


def finishes(download):
    try:
        assert download.read() == FILE
    except (http.client.IncompleteRead, ConnectionResetError):
        return False
    return True


server = start()
try:
    lead = call("POST", "/login", LOGIN)["token"]
    act_as(lead)
    call("POST", "/groups", {"name": "aero", "lead": "root"}, 201)
    call("POST", "/groups/aero/runs", {"name": "wing"}, 201)
    call("PUT", f"{RUN}/checkpoints/1?compute_seconds=1", FILE, 201)

    eve, bo, cy = add_member("eve"), add_member("bo"), add_member("cy", "lead")
    eves_key, bos_key = create_key(eve), create_key(bo)
    removed, removed_job = begin_download(eve), begin_download(eves_key["key"])
    logged_out, revoked_job = begin_download(bo), begin_download(bos_key["key"])
    demoted, untouched = begin_download(cy), begin_download(lead)

    act_as(bo)
    call("DELETE", f"/keys/{bos_key['id']}", status=204)
    call("POST", "/logout", status=204)
    act_as(lead)
    call("PUT", "/groups/aero/members/cy", {"role": "engineer"}, 204)
    call("DELETE", "/groups/aero/members/eve", status=204)

    time.sleep(5)
    assert not finishes(removed), "a removed member got the rest of the file"
    assert not finishes(removed_job), "a removed member's job got the rest of the file"

    # The library checks a stream's sign-in every 30 s.
    time.sleep(30)
    assert not finishes(logged_out), "an ended session got the rest of the file"
    assert not finishes(revoked_job), "a revoked key got the rest of the file"
    assert finishes(demoted) and finishes(untouched), "a member's download was cut off"
finally:
    server.kill()
