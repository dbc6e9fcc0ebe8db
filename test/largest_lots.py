#!/usr/bin/env python3
"""Fills a member's 100 lots with 2,000 lines of every size, restarts the server, and prints one."""
import re
import time

from built_server import Refused, invited, server
from paper import chromium_tab, open_screen, print_on_a4, sheets_in

SIZES = [(width, height) for width in range(8, 153, 4) for height in range(4, 61, 2)]
LINES = (SIZES[::-1] * 2)[:2000]


def liters_of(width, height):
    return height * 1000 + width


def statement_of(lot):
    lines = [kept["line"] for kept in lot["lines"]]
    parts = {name: lot[name] for name in ("name", "member", "rows", "price")}
    return parts | {"id": lot["version"]["id"], "lines": lines}


with server() as admin:
    for width, height in (size for size in SIZES if size[0] in (8, 152)):
        tree = {"width": width, "height": height, "volume": liters_of(width, height) / 1000}
        admin.accept(admin.call("trees/add", details=tree | {"felled_on": "2020-01-01"}))

    ann = invited(admin, "ann")
    ann.timed("prices/update", change={"now": 99999.99})
    lot_id = ann.call("lots/add", name="North ridge")
    text = "".join(f"{width}\t{height}\t999\n" for width, height in LINES[:-1])
    ann.timed("lot_lines/paste", id=lot_id, text=text)
    last = dict(zip(("width", "height"), LINES[-1]), count=999)
    ann.timed("lot_lines/add", id=lot_id, typed=last)
    try:
        ann.timed("lot_lines/paste", id=lot_id, text="6 3\n" * 399_000)
        raise AssertionError("a full lot took more")
    except Refused as refusal:
        assert "line 1. It doesn't fit" in str(refusal), refusal

    copies = [ann.call("lots/duplicate", id=lot_id) for _ in range(99)]
    ann.timed("lots/seal", seen=statement_of(ann.timed("lots/one", id=lot_id)), zone=0)
    ann.call("prices/update", change={"was": 99999.99, "now": 85.5})

with server(), chromium_tab() as send:
    listed = ann.timed("lots/mine")
    assert [lot["id"] for lot in listed] == copies[::-1] + [lot_id]
    assert [lot["price"] for lot in listed] == [85.5] * 99 + [99999.99]
    for lot in listed:
        parts = lot["totals"]["measured"], lot["totals"]["estimated"]
        assert sum(part["trees"] for part in parts) == 1_998_000
        liters = sum(round(part["volume"] * 1000) for part in parts)
        assert liters == sum(999 * liters_of(*size) for size in LINES)

    began = time.monotonic()
    open_screen(send, ann, f"/lots/{lot_id}", ".tally .badge")
    print(f"opening a lot: {time.monotonic() - began:.3f} s")
    sheets = list(sheets_in(print_on_a4(send)))

first = " ".join(sheets[0])
assert all(words in first for words in ("North ridge", "ann", "Sealed on", "estimated")), first
hundredths = (sum(999 * liters_of(*size) for size in LINES) * 9_999_999 + 500) // 1000
assert f"Value {hundredths // 100:,}.{hundredths % 100:02} at 99,999.99 per m³" in first, first

# Each row is whole, on a sheet that has the headings.
printed = []
for pieces in sheets:
    text = " ".join(pieces)
    assert "Size Trees Each Volume" in text, text
    printed += re.findall(r"(\d+) cm × (\d+) m ([\d,]+) ([\d.]+) m³ (\w+) ([\d,.]+) m³", text)

expected = []
for width, height in SIZES:
    trees, each = 999 * LINES.count((width, height)), liters_of(width, height)
    basis = "measured" if width in (8, 152) else "estimate"
    volume = f"{trees * each / 1000:,.3f}"
    expected.append((f"{width}", f"{height}", f"{trees:,}", f"{each / 1000:.3f}", basis, volume))
assert printed == expected, (len(printed), printed[:3])
