#!/usr/bin/env python3
"""Runs README.md's example on the built server, and compares its last reply with the one shown."""
import json
import os
import subprocess
from pathlib import Path

from service import ADMIN, serving

README = (Path(__file__).parent.parent / "README.md").read_text(encoding="utf-8")


def first_block(language):
    return README.split(f"```{language}\n")[1].split("```")[0]


with serving():
    printed = subprocess.check_output(["sh", "-ec", first_block("sh")], env={**os.environ, "ADMIN_TOKEN": ADMIN})

*_, review, findings = map(json.loads, printed.splitlines())
assert review.get("status") == "approved", printed
assert findings == json.loads(first_block("json")), printed
