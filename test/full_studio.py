#!/usr/bin/env python3
"""Fills a studio with the documents that take the most memory, and sees that others can still save."""
from concurrent.futures import ThreadPoolExecutor

import service


def font(letters):
    return {"units_per_em": 1000, "widths": {chr(0x100 + i): 1 for i in range(letters)}}


def template(arrangements):
    names = [f"{i:064}" for i in range(32)]
    slots = [{"type": "text", "name": name, "font": "0", "min_size": 1, "max_size": 1} for name in names]
    levels = [{"slots": names[:1]}] + [{"slots": [name], "percent": 100} for name in names[1:]]
    parts = [{"type": "slot", "name": name} for name in names]
    for _ in range(7):
        parts = [{"type": "row", "parts": [part]} for part in parts]
    root = {"type": "row", "parts": parts}
    each = [{"name": f"a{i}", "root": root, "hierarchy": levels} for i in range(arrangements)]
    return {"slots": slots, "arrangements": each, "hierarchy": levels}


def campaign(wordings):
    """However many wordings it has, they fill a request between them."""
    wording = {"long": "a" * min(5000, max(1, 64_000 // wordings - 20))}
    formats = [{"name": "a", "width": 1, "height": 1}]
    return {"template": "0", "formats": formats, "wordings": {f"{i:x}": wording for i in range(wordings)}}


with service.running(STET_MEMORY="512M"):
    ann, bo = service.sign_up("ann"), service.sign_up("bo")

    # Small entries cost the most for their size, so each kind has as many as the server will take.
    kinds = [
        ("fonts", font, 8300, 100),
        ("templates", template, 16, 200),
        ("campaigns", campaign, 3400, 1000),
    ]
    for kind, document, entries, quota in kinds:
        while ann.put(f"{kind}/0", document(entries)).status == 422:
            entries = entries * 9 // 10
        body = document(entries)
        with ThreadPoolExecutor(4) as pool:
            statuses = set(pool.map(lambda name: ann.put(f"{kind}/{name}", body).status, range(1, quota)))
        assert statuses == {201}, f"{kind} of {entries} entries got {statuses}"

    for kind, document, _, _ in kinds:
        assert bo.put(f"{kind}/0", document(1)).status == 201
