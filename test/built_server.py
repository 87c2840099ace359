"""Starts and calls the built server, for the scripts in this folder."""
import http.client
import json
import os
import subprocess

LOGIN = {"name": "root", "password": "a long password"}
headers = {"content-type": "application/json"}


def start():
    settings = {**os.environ, "ADMIN_NAME": LOGIN["name"], "ADMIN_PASSWORD": LOGIN["password"]}
    with open("server.log", "a") as log:
        server = subprocess.Popen(
            [os.environ["PROGRAM"]], env=settings, stdout=subprocess.PIPE, stderr=log
        )
    assert server.stdout.readline(), "the server didn't start"
    return server


def connect():
    return http.client.HTTPConnection("127.0.0.1", int(os.environ["PORT"]), timeout=300)


def call(method, path, body=None, status=200, connection=None):
    connection = connection or connect()
    connection.request(method, path, json.dumps(body) if isinstance(body, dict) else body, headers)
    response = connection.getresponse()
    text = response.read()
    assert response.status == status, (method, path, response.status, text[:300])
    return json.loads(text) if text else None
