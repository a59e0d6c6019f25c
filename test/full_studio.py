#!/usr/bin/env python3
"""Fills a studio with the documents that take the most memory, and sees that others can still save."""
import json
import os
import subprocess
import urllib.error
import urllib.request
from concurrent.futures import ThreadPoolExecutor


def send(method, path, body, token=""):
    headers = {"Content-Type": "application/json"}
    if token:
        headers["Authorization"] = f"Bearer {token}"
    data = json.dumps(body, separators=(",", ":"), ensure_ascii=False).encode()
    request = urllib.request.Request(os.environ["URL"] + path, data, headers, method=method)
    try:
        with urllib.request.urlopen(request, timeout=60) as response:
            return response.status, response.read()
    except urllib.error.HTTPError as error:
        return error.code, b""


def sign_up(name):
    """Returns a function that saves a document in a new member's studio, and gives the status."""
    member = json.loads(send("POST", "/join", {"name": name, "password": "a long password"})[1])
    return lambda path, body: send("PUT", f"/studios/{member['id']}/{path}", body, member["token"])[0]


def font(letters):
    return {"units_per_em": 1000, "widths": {chr(0x100 + i): 1 for i in range(letters)}}


def template(arrangements):
    names = [f"{i:064}" for i in range(32)]
    slots = [{"type": "text", "name": name, "font": "0", "min_size": 1, "max_size": 1} for name in names]
    levels = [{"slots": names[:1]}] + [{"slots": [name], "percent": 100} for name in names[1:]]
    parts = [{"type": "slot", "name": name} for name in names]
    for _ in range(7):
        parts = [{"type": "row", "parts": [part]} for part in parts]
    root = {"type": "row", "parts": parts}
    each = [{"name": f"a{i}", "root": root, "hierarchy": levels} for i in range(arrangements)]
    return {"slots": slots, "arrangements": each, "hierarchy": levels}


def campaign(wordings):
    """However many wordings it has, they fill a request between them."""
    wording = {"long": "a" * min(5000, max(1, 64_000 // wordings - 20))}
    formats = [{"name": "a", "width": 1, "height": 1}]
    return {"template": "0", "formats": formats, "wordings": {f"{i:x}": wording for i in range(wordings)}}


server = subprocess.Popen(
    [os.environ["PROGRAM"]], stdout=subprocess.PIPE, env={**os.environ, "STET_MEMORY": "512M"}
)
try:
    assert server.stdout.readline(), "the server didn't start"
    ann, bo = sign_up("ann"), sign_up("bo")

    # Small entries cost the most for their size, so each kind has as many as the server will take.
    kinds = [
        ("fonts", font, 8300, 100),
        ("templates", template, 16, 200),
        ("campaigns", campaign, 3400, 1000),
    ]
    for kind, document, entries, quota in kinds:
        while ann(f"{kind}/0", document(entries)) == 422:
            entries = entries * 9 // 10
        body = document(entries)
        with ThreadPoolExecutor(4) as pool:
            statuses = set(pool.map(lambda name: ann(f"{kind}/{name}", body), range(1, quota)))
        assert statuses == {201}, f"{kind} of {entries} entries got {statuses}"

    for kind, document, _, _ in kinds:
        assert bo(f"{kind}/0", document(1)) == 201
finally:
    server.kill()
