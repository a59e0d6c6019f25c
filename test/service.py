"""Starts the built server and calls it, for the scripts in this folder. With no #!, it isn't run as one."""
import contextlib
import json
import os
import subprocess
import urllib.error
import urllib.request
from dataclasses import dataclass
from email.message import Message


@contextlib.contextmanager
def running(**settings):
    """Runs the server with these environment variables, and kills it at the end of the block."""
    server = subprocess.Popen([os.environ["PROGRAM"]], stdout=subprocess.PIPE, env={**os.environ, **settings})
    try:
        assert server.stdout.readline(), f"the server didn't start with {settings}"
        yield server
    finally:
        server.kill()
        server.wait()


@dataclass
class Reply:
    status: int
    headers: Message
    body: bytes

    def ok(self):
        assert 200 <= self.status < 300, f"got {self.status}: {self.body}"
        return self

    def json(self):
        return json.loads(self.ok().body)


def send(method, path, body=None, token=None):
    headers = {"Content-Type": "application/json"}
    if token:
        headers["Authorization"] = f"Bearer {token}"
    data = None if body is None else json.dumps(body, separators=(",", ":"), ensure_ascii=False).encode()
    request = urllib.request.Request(os.environ["URL"] + path, data, headers, method=method)
    try:
        response = urllib.request.urlopen(request, timeout=60)
    except urllib.error.HTTPError as refusal:
        response = refusal
    with response:
        return Reply(response.status, response.headers, response.read())


class Member:
    """Someone who's signed in. Their paths are within their own studio."""

    def __init__(self, route, name):
        session = send("POST", route, {"name": name, "password": f"{name} password"}).json()
        self.token, self.studio = session["token"], f"/studios/{session['id']}"

    def get(self, path):
        return send("GET", f"{self.studio}/{path}", token=self.token)

    def put(self, path, document):
        return send("PUT", f"{self.studio}/{path}", document, self.token)


def sign_up(name):
    return Member("/join", name)


def log_in(name):
    return Member("/login", name)
