#!/usr/bin/env python3
"""Tries the app with `stet eval`, as `stet doc WEB.trying` shows. No scene can do that."""
import json
import subprocess
from pathlib import Path

# Each line, and the value that it ends with.
TRIES = {
    'tab = joined("ann").open_tab("/"); tab.texts(css("h1"))': '["Cedar volume table"]',
}

report = subprocess.run(
    ["stet", "eval", "src/main.stet", "--json"],
    cwd=Path(__file__).resolve().parent.parent,
    input="\n".join(TRIES),
    stdout=subprocess.PIPE,
    text=True,
    check=True,
)
for line, (text, value) in zip(json.loads(report.stdout)["lines"], TRIES.items(), strict=True):
    endings = [(case["ending"], case["results"][-1]) for case in line["cases"]]
    assert endings == [("ok", value)], (text, endings, line["message"])
