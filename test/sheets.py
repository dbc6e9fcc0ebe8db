#!/usr/bin/env python3
"""Prints the largest table on A4 sheets in Chromium, and reads each sheet back."""
import re

from built_server import server
from paper import chromium_tab, open_screen, print_on_a4, sheets_in

WIDTHS, HEIGHTS = range(8, 153, 4), range(4, 61, 2)


def figure_of(width, height):
    """Each figure names its cell, and so do the estimates between them."""
    return f"{height}.{width:03}"


with server() as admin, chromium_tab() as send:
    for height in HEIGHTS:
        for width in (WIDTHS[0], WIDTHS[-1]):
            tree = {"width": width, "height": height, "volume": float(figure_of(width, height))}
            admin.accept(admin.call("trees/add", details=tree | {"felled_on": "2020-01-01"}))
    open_screen(send, admin, "/", ".tile")
    pdf = print_on_a4(send)

printed = []
for pieces in sheets_in(pdf):
    figures = [piece for piece in pieces if re.fullmatch(r"\d+\.\d{3}", piece)]
    printed += figures

    # A row that's split would leave a figure without its label or its height.
    assert pieces.count("estimate") + pieces.count("1 tree") == len(figures), pieces
    cells = [(int(width), height) for height, width in (figure.split(".") for figure in figures)]
    for width, height in cells:
        assert f"{width} cm" in pieces, f"{width} cm has no heading among {pieces}"
    rows = {(WIDTHS.index(width) // 12, height) for width, height in cells}
    heights = [piece for piece in pieces if re.fullmatch(r"\d+ m", piece)]
    assert sorted(heights) == sorted(f"{height} m" for _, height in rows), pieces

assert sorted(printed) == sorted(figure_of(width, height) for width in WIDTHS for height in HEIGHTS)
