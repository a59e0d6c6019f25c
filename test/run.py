#!/usr/bin/env python3
"""Tries the built server over a real socket and a real disk."""
import json
import os
import subprocess
import urllib.request


def start():
    server = subprocess.Popen([os.environ["PROGRAM"]], stdout=subprocess.PIPE)
    assert server.stdout.readline(), "the server didn't start"
    return server


def call(method, path, body=None, token=None):
    headers = {"Content-Type": "application/json"}
    if token:
        headers["Authorization"] = f"Bearer {token}"
    data = None if body is None else json.dumps(body, separators=(",", ":")).encode()
    request = urllib.request.Request(os.environ["URL"] + path, data, headers, method=method)
    with urllib.request.urlopen(request, timeout=60) as response:
        return json.load(response)


server = start()
try:
    ann = call("POST", "/join", {"name": "ann", "password": "a long password"})
    token, studio = ann["token"], f"/studios/{ann['id']}"
    font = {"units_per_em": 1000, "widths": {" ": 250}, "default_width": 500}
    call("PUT", f"{studio}/fonts/sans", font, token)

    # What was saved is really on the disk.
    server.kill()
    server.wait()
    server = start()
    assert call("GET", f"{studio}/fonts/sans", token=token) == font

    server.terminate()
    assert server.wait(10) == 0, "the server didn't stop cleanly"
finally:
    server.kill()
