#!/usr/bin/env python3
"""Some growers enter trees that nobody will accept. The other members have to be able to carry on."""
from concurrent.futures import ThreadPoolExecutor

from built_server import Refused, invited, server

# The server can hold this many trees in that much memory, but not a copy of them too.
MEMORY, GROWERS, TREES_EACH = "100M", 22, 1000

TREE = {"width": 24, "height": 16, "volume": 0.35, "felled_on": "2020-01-01"}
LONGEST_NOTE = "🌲" * 300


def flood(grower):
    """Enters trees until one is refused, and gives the reason."""
    try:
        while True:
            grower.call("trees/add", details=TREE | {"note": LONGEST_NOTE})
    except Refused as refusal:
        return str(refusal)


with server(STET_MEMORY=MEMORY) as admin, ThreadPoolExecutor(8) as pool:
    ann = invited(admin, "ann")
    growers = [invited(admin, f"grower{number}") for number in range(GROWERS)]

    # One grower, on several connections at once. The forester finds Ann's tree behind theirs.
    reasons = list(pool.map(flood, [growers[0]] * 8))
    anns_id = ann.call("trees/add", details=TREE)
    listed = admin.timed("tree_lists/everyones")
    assert listed[0]["id"] == anns_id and len(listed) == TREES_EACH + 1
    admin.accept(anns_id)

    reasons += pool.map(flood, growers[1:])
    assert all("400" in reason and "1,000 trees waiting" in reason for reason in reasons), reasons
    assert sum(cell["tree_count"] for cell in ann.timed("volumes/current")["cells"]) == 1
    assert ann.timed("volumes/behind", size={"width": 24, "height": 16}) == [0.35]

    # Each of a forester's screens waits for this count, even the one that disables an account.
    assert admin.timed("review/waiting_count") == GROWERS * TREES_EACH
    assert admin.timed("review/queue")["total"] == GROWERS * TREES_EACH
