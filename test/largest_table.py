#!/usr/bin/env python3
"""Fills the largest table through the built server, restarts that, and reads every cell back."""
from concurrent.futures import ThreadPoolExecutor

from built_server import server

SIZES = [(width, height) for height in range(4, 61, 2) for width in range(8, 153, 4)]


def volume_of(width, height):
    return round(width * width * height / 26_000, 3)


def enter(grower, size):
    width, height = size
    details = {"width": width, "height": height, "volume": volume_of(width, height)}
    return grower.call("trees/add", details=details | {"felled_on": "2020-01-01"})


with server() as admin, ThreadPoolExecutor(8) as pool:
    list(pool.map(lambda size: admin.accept(enter(admin, size)), SIZES * 3))
    list(pool.map(lambda size: enter(admin, size), SIZES[:20]))

with server() as admin:
    cells = admin.timed("volumes/current")["cells"]
    assert [cell["figure"] for cell in cells] == [{"measured": volume_of(*size)} for size in SIZES]
    assert all(cell["tree_count"] == 3 and not cell["is_suspicious"] for cell in cells)
    assert admin.timed("review/queue")["total"] == 20
    assert len(admin.timed("tree_lists/everyones")) == len(SIZES) * 3 + 20
