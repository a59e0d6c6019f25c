#!/usr/bin/env python3
"""Runs the commands in README.md's example, and expects just what the page shows."""
import os
import re
import shutil
import subprocess
import sys
from pathlib import Path

import service

TOP = Path(__file__).parent.parent

if not (shutil.which("curl") and shutil.which("jq")):
    Path(os.environ["SKIP_FILE"]).write_text("the example needs curl and jq")
    sys.exit()

page = (TOP / "README.md").read_text(encoding="utf-8")
commands = "".join(re.findall(r"^```sh\n(.*?)^```", page, re.M | re.S))
shown = "".join(re.findall(r"^```json\n(.*?)^```", page, re.M | re.S))
assert commands and shown

with service.running():
    commands = commands.replace("127.0.0.1:8080", os.environ["URL"])
    printed = subprocess.check_output(["sh", "-e", "-c", commands], cwd=TOP, encoding="utf-8", timeout=60)
    assert printed == shown, printed
