#!/usr/bin/env python3
"""Types README.md's first session into the built server, and expects the replies that it shows."""
import re
from pathlib import Path

from harness import Client, serving

readme = (Path(__file__).resolve().parents[1] / "README.md").read_text(encoding="utf-8")
exchanges = re.findall(r"^    > (.+)\n((?:    [^>].*\n)+)", readme, re.MULTILINE)
assert len(exchanges) == readme.count("\n    > ") > 0

with serving("data"):
    client = Client()
    for request, shown in exchanges:
        reply = client.ask(request)
        found = [reply, *reply.rows]
        assert found == [line.strip() for line in shown.splitlines()], f"{request} gave {found}"
