#!/usr/bin/env python3
"""Starts the server on data from before templates had hierarchies, and expects the same answers.

The last build without them saved before_hierarchies/state.*, for a member `ann` who had the files
in example/. layouts.json and ETAG are from its replies.
"""
import json
import os
import shutil
import subprocess
import urllib.request
from pathlib import Path

OLD = Path(__file__).parent / "before_hierarchies"
ETAG = '"8e8ddf61d2130e7eca2fd84da8b5866de6e91c63dc362ce9a2a2138a6a06e406"'


def call(path, headers, body=None):
    request = urllib.request.Request(os.environ["URL"] + path, body, headers)
    return urllib.request.urlopen(request, timeout=60)


os.mkdir("data", 0o700)
for file in OLD.glob("state.*"):
    shutil.copy(file, "data")

server = subprocess.Popen([os.environ["PROGRAM"]], stdout=subprocess.PIPE)
try:
    assert server.stdout.readline(), "the server didn't start"
    ann = json.load(call("/login", {}, b"name=ann&password=ann+password"))
    signed_in, studio = {"Authorization": f"Bearer {ann['token']}"}, f"/studios/{ann['id']}"

    layouts = call(f"{studio}/campaigns/summer/layouts", signed_in)
    assert layouts.read() == (OLD / "layouts.json").read_bytes()
    assert call(f"{studio}/templates/seasonal", signed_in).headers["etag"] == ETAG
finally:
    server.kill()
