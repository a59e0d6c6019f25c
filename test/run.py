#!/usr/bin/env python3
"""Tries the built server over a real socket and a real disk, on the largest inputs that it takes."""
import itertools
import random
import string
import time
from concurrent.futures import ThreadPoolExecutor

import service


def largest_font():
    letters = " " + string.ascii_lowercase + "".join(chr(0x4E00 + i) for i in range(6400))
    return {"units_per_em": 1000, "widths": {c: random.randint(200, 999) for c in letters}}


def deepest_template(names, outer, inner):
    """Every slot is in one group, which is inside seven more."""
    slots = [
        {"type": "text", "name": name, "font": name, "min_size": 3 + i % 7, "max_size": 5000,
         "line_height": 100 + 6 * i}
        for i, name in enumerate(names)
    ]
    root = {"type": inner, "parts": [{"type": "slot", "name": name} for name in names[7:]]}
    for i, name in enumerate(names[:7]):
        root = {"type": [outer, inner][i % 2], "parts": [root, {"type": "slot", "name": name}]}
    arrangement = {"name": "all", "margins": {"top": 5, "left": 7}, "root": root}
    return {"slots": slots, "arrangements": [arrangement], "drop_order": names[:-1]}


def ladder(names, percent):
    """A hierarchy with a level for each slot."""
    return [{"slots": names[:1]}] + [{"slots": [name], "percent": percent} for name in names[1:]]


def with_hierarchies(template, campaign):
    """Every few formats get an arrangement whose hierarchy differs, and each drop lowers all the minimums."""
    names = [slot["name"] for slot in template["slots"]]
    widths = [f["width"] for f in campaign["formats"][::3]]
    arrangements = [
        {**template["arrangements"][0], "name": f"a{i}", "min_width": widths[i],
         "hierarchy": ladder(names[::-1], 100 - i)}
        for i in reversed(range(16))
    ]
    return {**template, "arrangements": arrangements}


def longest_template(font):
    """Every count, name and number is at its limit, and each slot has seven columns and a level to itself."""
    names = [f"{i:064}" for i in range(32)]
    slots = [
        {"type": "small_print" if name == names[0] else "text", "name": name, "font": font,
         "min_size": 5000, "max_size": 5000, "align": "center",
         "min_width": 20_000, "min_height": 20_000}
        for name in names
    ]

    def column(parts):
        return {"type": "column", "parts": parts, "gap": 20_000, "weight": 1000}

    parts = [{"type": "slot", "name": name, "weight": 1000} for name in names]
    for _ in range(7):
        parts = [column([part]) for part in parts]
    arrangements = [
        {"name": name, "min_aspect": 19_999.99, "max_aspect": 19_999.99, "min_width": 20_000,
         "margins": dict.fromkeys(["top", "right", "bottom", "left"], 20_000), "root": column(parts),
         "hierarchy": ladder(names, 100)}
        for name in names[:16]
    ]
    return {"slots": slots, "arrangements": arrangements, "drop_order": names[1:],
            "hierarchy": ladder(names, 100)}


def largest_campaign(template, names):
    """As many words as a request can hold, with a place to break after every letter."""
    def wording():
        words = min(2500, 15_000 // len(names))
        return " ".join(random.choice(string.ascii_lowercase) for _ in range(words))

    formats = [
        {"name": f"f{i}", "width": 1400 + 379 * i, "height": 20_000 if i % 2 else 1400 + 379 * i}
        for i in range(50)
    ]
    wordings = {name: {"long": wording(), "short": wording()} for name in names}
    return {"template": template, "formats": formats, "wordings": wordings}


def most_pictures(names):
    """Each slot has a picture as large as any may be, with a focus that may or may not stop a zoom."""
    slots = [{"type": "picture", "name": name, "min_width": 1, "min_height": 1} for name in names]
    rows = [{"type": "row", "parts": [{"type": "slot", "name": name} for name in names[i::4]]} for i in range(4)]
    template = {"slots": slots, "arrangements": [{"name": "all", "root": {"type": "column", "parts": rows}}]}
    formats = [{"name": f"f{i}", "width": 20_000 - 397 * i, "height": 20_000} for i in range(50)]
    pictures = {}
    for i, name in enumerate(names):
        side = 100_000 >> (i // 2)
        focus = {"x": side // 3, "y": 0, "width": side // 2 if i % 2 else 1, "height": 1}
        pictures[name] = {"width": side, "height": side, "focus": focus}
    return template, {"template": "pictures", "formats": formats, "pictures": pictures}


def check_zooms(plain, zoomed, campaign):
    for format, before, after in zip(campaign["formats"], plain["formats"], zoomed["formats"], strict=True):
        for far, near in zip(before["layout"]["boxes"], after["layout"]["boxes"], strict=True):
            assert near == {**far, "crop": near["crop"]}
            box, crop, picture = near["box"], near["crop"], campaign["pictures"][near["slot"]]
            focus = picture["focus"]
            for start, side, other in [("x", "width", "height"), ("y", "height", "width")]:
                assert far["crop"][side] * 100 <= crop[side] * format["zoom"] and crop[side] <= far["crop"][side]
                assert 0 <= crop[start] <= focus[start]
                assert focus[start] + focus[side] <= crop[start] + crop[side] <= picture[side]
                assert crop[side] * box[other] < (box[side] + 1) * crop[other]
    assert zoomed != plain


def check_report(report, campaign, fonts):
    """Reads the rules off the JSON that a client gets."""
    assert [f["name"] for f in report["formats"]] == [f["name"] for f in campaign["formats"]]
    for entry in report["formats"]:
        layout = entry["layout"]
        edges = []
        for placed in layout["boxes"]:
            slot, box, text = placed["slot"], placed["box"], placed["text"]
            left, top = box["x"], box["y"]
            right, bottom = left + box["width"], top + box["height"]
            assert 7 <= left < right <= entry["width"] and 5 <= top < bottom <= entry["height"]
            assert all(r <= left or right <= l or b <= top or bottom <= t for l, t, r, b in edges)
            edges.append((left, top, right, bottom))

            wording = campaign["wordings"][slot]["short" if slot in layout["shortened"] else "long"]
            assert " ".join(line["text"] for line in text["lines"]) == wording
            for line in text["lines"]:
                units = sum(fonts[slot]["widths"][c] for c in line["text"])
                assert left <= line["x"] and units * text["size"] <= (right - line["x"]) * 1000
                assert top <= line["y"] <= bottom - text["line_height"]


def check_hierarchies(report, template):
    levels = {each["name"]: each.get("hierarchy", []) for each in template["arrangements"]}
    minimums = {slot["name"]: slot["min_size"] for slot in template["slots"]}
    for entry in report["formats"]:
        sizes = {placed["slot"]: placed["text"]["size"] for placed in entry["layout"]["boxes"]}
        assert all(size >= minimums[slot] for slot, size in sizes.items())
        limit = None
        for level in levels[entry["layout"]["arrangement"]]:
            if limit is not None:
                limit = limit * level["percent"] // 100
            if size := sizes.get(level["slots"][0]):
                assert limit is None or size <= limit
                limit = size


random.seed(1)
with service.running():
    ann = service.sign_up("ann")
    names = [f"s{i}" for i in range(32)]
    fonts = {name: largest_font() for name in names}
    for name, font in fonts.items():
        ann.put(f"fonts/{name}", font).ok()

    # No template is too large to save, either as it's written or as it comes back.
    ann.put(f"fonts/{'f' * 64}", largest_font()).ok()
    ann.put("templates/longest", longest_template("f" * 64)).ok()
    ann.put("templates/longest", ann.get("templates/longest").json()).ok()

    reports = {}
    shapes = [("row", "column", 32), ("column", "row", 32), ("row", "row", 6)]
    for kind, (outer, inner, used) in itertools.product(["plain", "levels"], shapes):
        name = f"{kind}-{outer}-{inner}"
        campaign = largest_campaign(name, names[-used:])
        template = deepest_template(names, outer, inner)
        if kind == "levels":
            template = with_hierarchies(template, campaign)
        ann.put(f"templates/{name}", template).ok()
        ann.put(f"campaigns/{name}", campaign).ok()

        path, began = f"campaigns/{name}/layouts", time.monotonic()
        reports[path] = ann.get(path).json()
        print(f"{name}: {time.monotonic() - began:.2f} s")
        check_report(reports[path], campaign, fonts)
        check_hierarchies(reports[path], template)

    template, campaign = most_pictures(names)
    ann.put("templates/pictures", template).ok()
    ann.put("campaigns/pictures", campaign).ok()
    path = "campaigns/pictures/layouts"
    plain = ann.get(path).json()
    for i, format in enumerate(campaign["formats"]):
        format["zoom"] = 400 - 6 * i
    ann.put("campaigns/pictures", campaign).ok()
    began = time.monotonic()
    reports[path] = ann.get(path).json()
    print(f"zoomed pictures: {time.monotonic() - began:.2f} s")
    check_zooms(plain, reports[path], campaign)

# That server was killed. What it saved is on the disk, and gives the same layouts to several callers at once.
with service.running() as server:
    with ThreadPoolExecutor() as pool:
        again = pool.map(lambda path: ann.get(path).json(), reports)
        assert list(again) == list(reports.values())

    server.terminate()
    assert server.wait(10) == 0, "the server didn't stop cleanly"
