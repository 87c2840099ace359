#!/usr/bin/env python3
"""Takes away a reader's access partway through a download.

This needs real sockets, since a scene's client reads a whole file at once.
"""
import http.client
import time

from built_server import LOGIN, call, connect, headers, start

FILE = b"airflow " * (8 << 20)  # far more than a socket's buffers hold
RUN = "/groups/aero/runs/wing"
PASSWORD = "her own password"


def act_as(token):
    headers["authorization"] = f"Bearer {token}"


def add_member(name, role="engineer"):
    token = call("POST", "/join", {"name": name, "password": PASSWORD})["token"]
    call("PUT", f"/groups/aero/members/{name}", {"role": role}, 204)
    return token


def begin_download(token):
    connection = connect()
    connection.request("GET", f"{RUN}/checkpoints/1", headers={"authorization": f"Bearer {token}"})
    response = connection.getresponse()
    assert response.status == 200
    return response


def finishes(download):
    try:
        assert download.read() == FILE
    except (http.client.IncompleteRead, ConnectionResetError):
        return False
    return True


server = start()
try:
    lead = call("POST", "/login", LOGIN)["token"]
    act_as(lead)
    call("POST", "/groups", {"name": "aero", "lead": "root"}, 201)
    call("POST", "/groups/aero/runs", {"name": "wing"}, 201)
    call("PUT", f"{RUN}/checkpoints/1?compute_seconds=1", FILE, 201)

    removed = begin_download(add_member("eve"))
    call("DELETE", "/groups/aero/members/eve", status=204)
    time.sleep(5)
    assert not finishes(removed), "a removed member got the rest of the file"
finally:
    server.kill()
