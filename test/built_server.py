"""Starts and calls the built server, for the scripts in this folder.

PROGRAM is the server's path, and PORT is a free port.
"""
import http.client
import json
import os
import subprocess

MIB = 1 << 20
PASSWORD = "a long password"


class Server:
    """Runs for as long as its `with` block, and keeps its data in the current folder."""

    def __enter__(self):
        self.start()
        return self

    def __exit__(self, *_):
        self.kill()

    def start(self):
        settings = {**os.environ, "ADMIN_NAME": "root", "ADMIN_PASSWORD": PASSWORD}
        with open("server.log", "a") as log:
            self.process = subprocess.Popen(
                [os.environ["PROGRAM"]], env=settings, stdout=subprocess.PIPE, stderr=log
            )
        assert self.process.stdout.readline(), "the server didn't start"

    def kill(self):
        self.process.kill()
        self.process.wait()

    def stop(self):
        """Asks it to stop, and returns its exit code."""
        self.process.terminate()
        return self.process.wait(30)


def connect():
    return http.client.HTTPConnection("127.0.0.1", int(os.environ["PORT"]), timeout=300)


class Client:
    """Calls the server with a session's token, a job's key, or neither."""

    def __init__(self, token=None):
        self._headers = {"content-type": "application/json"}
        if token:
            self._headers["authorization"] = f"Bearer {token}"

    def send(self, method, path, body=None, headers=None, connection=None):
        """Sends a request, and returns its connection without waiting for the reply."""
        connection = connection or connect()
        body = json.dumps(body) if isinstance(body, dict) else body
        connection.request(method, path, body, {**self._headers, **(headers or {})})
        return connection

    def call(self, method, path, body=None, status=200, **options):
        """Returns the reply's JSON, and fails unless it has this status."""
        response = self.send(method, path, body, **options).getresponse()
        text = response.read()
        assert response.status == status, (method, path, response.status, text[:300])
        return json.loads(text) if text else None


def create_group(name="aero"):
    """Has the admin create a group that they lead, and returns their client."""
    admin = Client(Client().call("POST", "/login", {"name": "root", "password": PASSWORD})["token"])
    admin.call("POST", "/groups", {"name": name, "lead": "root"}, 201)
    return admin


def add_member(lead, name, role="engineer"):
    """Signs someone up, adds them to aero, and returns their client."""
    token = Client().call("POST", "/join", {"name": name, "password": PASSWORD})["token"]
    lead.call("PUT", f"/groups/aero/members/{name}", {"role": role}, 204)
    return Client(token)


def create_job(member):
    """Returns a client that has a new key of this member's."""
    return Client(member.call("POST", "/keys", {"label": "job", "password": PASSWORD}, 201)["key"])


def create_run(client, name, group="aero"):
    """Returns the new run's path."""
    client.call("POST", f"/groups/{group}/runs", {"name": name}, 201)
    return f"/groups/{group}/runs/{name}"


def create_five_step_run(client, name):
    """Like `create_run`, but also uploads five files of ten bytes."""
    run = create_run(client, name)
    for step, seconds in [(0, 0), (10, 100), (20, 130), (30, 300), (40, 400)]:
        upload(client, run, step, seconds, b"x" * 10)
    return run


def upload_path(run, step, seconds):
    return f"{run}/checkpoints/{step}?compute_seconds={seconds}"


def upload(client, run, step, seconds, contents, status=201, **options):
    return client.call("PUT", upload_path(run, step, seconds), contents, status, **options)


def set_budget(lead, run, budget):
    """Proposes a budget, and accepts the proposal."""
    proposal = lead.call("POST", f"{run}/proposal", {"budget_bytes": budget}, 201)
    lead.call("POST", f"{run}/proposal/{proposal['id']}/accept")


class Download:
    """Reads the first 1,000 bytes of a checkpoint that should have these contents, and pauses."""

    def __init__(self, client, run, step, contents):
        self.client, self.path = client, f"{run}/checkpoints/{step}"
        self.rest = memoryview(contents)[1000:]
        self.response = client.send("GET", self.path).getresponse()
        assert self.response.status == 200 and self.response.read(1000) == contents[:1000]

    def resumed(self):
        """Asks for the rest on a new connection, and pauses again."""
        headers = {"range": "bytes=1000-", "if-range": self.response.headers["etag"]}
        self.response = self.client.send("GET", self.path, headers=headers).getresponse()
        assert self.response.status == 206
        return self

    def finishes(self):
        """Reads on, and returns whether the rest came or the download was cut off."""
        try:
            assert self.response.read() == bytes(self.rest)
        except (http.client.IncompleteRead, ConnectionResetError):
            return False
        return True
