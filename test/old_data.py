#!/usr/bin/env python3
"""Starts the server on data from before hierarchies, zooms and readable wordings, and expects the same answers.

The last build without each saved its folder's state.*, for a member `ann` who had the files in
example/. Each build replied with before_hierarchies/layouts.json. ETAGS are from the later two.

In before_readable, the font has a default_width. The campaign `invisible` is the example's, with a
lone zero-width space for its terms, and that build gave it eight layouts.
"""
import os
import shutil
from pathlib import Path

import service

HERE = Path(__file__).parent
ETAGS = {
    "templates/seasonal": '"8e8ddf61d2130e7eca2fd84da8b5866de6e91c63dc362ce9a2a2138a6a06e406"',
    "campaigns/summer": '"6b0186c85a8d45091698f0d92c4ce19807a2405adf53765bda86c2605ca5206b"',
}
INVISIBLE_ETAG = '"ae079a23b37bdf393bf7b1c15f20643e6aa0dd1ae50fb61f5c49c10ce3189c3c"'

for old in ["before_hierarchies", "before_zoom", "before_readable"]:
    os.mkdir(old, 0o700)
    for file in (HERE / old).glob("state.*"):
        shutil.copy(file, old)

    with service.running(DATA=old):
        ann = service.log_in("ann")
        layouts = ann.get("campaigns/summer/layouts").ok()
        assert layouts.body == (HERE / "before_hierarchies" / "layouts.json").read_bytes()
        for path, etag in ETAGS.items():
            assert ann.get(path).ok().headers["etag"] == etag

        if old == "before_readable":
            assert ann.get("campaigns/invisible").ok().headers["etag"] == INVISIBLE_ETAG
            formats = ann.get("campaigns/invisible/layouts").json()["formats"]
            refusals = [each.get("refusal", {}) for each in formats]
            assert [(each.get("reason"), each.get("slot")) for each in refusals] == [("missing_copy", "terms")] * 8
