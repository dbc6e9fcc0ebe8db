#!/usr/bin/env python3
"""Strangers join, and enter trees that nobody will accept. Members have to be able to carry on."""
from concurrent.futures import ThreadPoolExecutor

from built_server import Refused, joined, server

# The server can hold this many trees in that much memory, but not a copy of them too.
MEMORY, STRANGERS, TREES_EACH = "100M", 22, 1000

TREE = {"width": 24, "height": 16, "volume": 0.35, "felled_on": "2020-01-01"}
LONGEST_NOTE = "🌲" * 300


def flood(stranger):
    """Enters trees until one is refused, and gives the reason."""
    try:
        while True:
            stranger.call("trees/add", details=TREE | {"note": LONGEST_NOTE})
    except Refused as refusal:
        return str(refusal)


with server(STET_MEMORY=MEMORY) as admin, ThreadPoolExecutor(8) as pool:
    ann, strangers = joined("ann"), [joined(f"stranger{number}") for number in range(STRANGERS)]

    # One stranger, on several connections at once. The forester finds Ann's tree behind theirs.
    reasons = list(pool.map(flood, [strangers[0]] * 8))
    anns_id = ann.call("trees/add", details=TREE)
    listed = admin.timed("tree_lists/everyones")
    assert listed[0]["id"] == anns_id and len(listed) == TREES_EACH + 1
    admin.accept(anns_id)

    reasons += pool.map(flood, strangers[1:])
    assert all("400" in reason and "1,000 trees waiting" in reason for reason in reasons), reasons
    assert sum(cell["tree_count"] for cell in ann.timed("volumes/current")["cells"]) == 1
    assert ann.timed("volumes/behind", size={"width": 24, "height": 16}) == [0.35]

    # Each of a forester's screens waits for this count, even the one that disables an account.
    assert admin.timed("review/waiting_count") == STRANGERS * TREES_EACH
    assert admin.timed("review/queue")["total"] == STRANGERS * TREES_EACH
