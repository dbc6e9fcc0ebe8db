#!/usr/bin/env python3
"""Tries the app with `stet eval`, as `stet doc WEB.trying` shows. No scene can do that."""
import json
import subprocess
from pathlib import Path

# Each line, and the value that it ends with. They take every step in the guide's table, and use
# the shared helpers with no import.
TRIES = {
    'tab = joined("ann").open_tab("/"); tab.texts(css("h1"))': '["Cedar volume table"]',
    'signed_in("admin").send(Server.people.list()).size': "1",
    'invited("bo", :forester).0.send(Server.account.is_forester())': "true",
    'anonymous().get("/healthz").status()': "200",
    "ridge = north_ridge(); wait(3h); kill(); start([]); total_of(ridge.ann, ridge.id).0": "6.660",
    'ridge = north_ridge(); tab = ridge.ann.open_tab("/lots/{ridge.id}"); '
    "tab.set_network(:lost_reply(1)); try_to_seal(tab); wait(1m); "
    'tab.texts(css("hgroup p"))': '["ann · Sealed on Mar 1, 2027"]',
}

report = subprocess.run(
    ["stet", "eval", "src/main.stet", "--json"],
    cwd=Path(__file__).resolve().parent.parent,
    input="\n".join(TRIES),
    stdout=subprocess.PIPE,
    text=True,
    check=True,
)
endings = {
    line["text"]: [case["results"][-1] for case in line["cases"]] or line["message"]
    for line in json.loads(report.stdout)["lines"]
}
wrong = [f"{text} => {endings[text]}" for text, value in TRIES.items() if endings[text] != [value]]
assert not wrong, "\n".join(wrong)
