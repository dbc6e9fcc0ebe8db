#!/usr/bin/env python3
"""Prints the largest table on A4 sheets in Chromium, and reads each sheet back."""
import base64
import json
import os
import re
import shutil
import subprocess
import sys
import time
import zlib
from contextlib import contextmanager

from built_server import server

WIDTHS, HEIGHTS = range(8, 153, 4), range(4, 61, 2)
A4_INCHES = {"paperWidth": 8.27, "paperHeight": 11.69}


def figure_of(width, height):
    """Each figure names its cell, and so do the estimates between them."""
    return f"{height}.{width:03}"


@contextmanager
def chromium_tab(program):
    """Gives a function that sends the tab a DevTools command, and returns its result."""
    flags = "--headless --no-sandbox --no-first-run --user-data-dir=profile --remote-debugging-pipe"
    command = ["sh", "-c", f'exec "$0" {flags} 3<&0 4>&1 >chromium.log 2>&1', program]
    process = subprocess.Popen(command, stdin=subprocess.PIPE, stdout=subprocess.PIPE)
    session = {}

    def send(method, **params):
        request = {"id": 1, "method": method, "params": params} | session
        process.stdin.write(json.dumps(request).encode() + b"\0")
        process.stdin.flush()
        while True:
            reply = json.loads(b"".join(iter(next_byte, b"\0")))
            if "id" in reply:
                return reply["result"]

    def next_byte():
        return process.stdout.read(1) or sys.exit("Chromium has stopped")

    try:
        tab = send("Target.createTarget", url="about:blank")
        session |= send("Target.attachToTarget", flatten=True, **tab)
        yield send
    finally:
        process.terminate()
        process.wait()


def open_table(send, client):
    for cookie in client.headers["cookie"].split("; "):
        name, value = cookie.split("=", 1)
        send("Network.setCookie", name=name, value=value, url=os.environ["URL"])
    send("Page.navigate", url=os.environ["URL"])
    for _ in range(600):
        found = send("Runtime.evaluate", expression="!!document.querySelector('.tile')")
        if found["result"].get("value"):
            return
        time.sleep(0.1)
    raise TimeoutError("the table didn't open")


def sheets_in(pdf):
    """Gives each sheet's pieces of text. This reads only the PDFs that Chromium writes."""
    objects = dict(re.findall(rb"(?s)(\d+) 0 obj(.*?)\nendobj", pdf))

    def stream(key, within):
        head, data = objects[re.search(key + rb" (\d+) 0 R", within)[1]].split(b"stream\n", 1)
        return (zlib.decompress(data) if b"/FlateDecode" in head else data).decode()

    def letters_of(font):
        letters, table = {}, stream(b"/ToUnicode", font).split("endcodespacerange")[1]
        for first, last, letter in re.findall(r"(?m)^<(\w+)> (?:<(\w+)> )?<(\w{4})>$", table):
            for step in range(int(last or first, 16) - int(first, 16) + 1):
                letters[int(first, 16) + step] = chr(int(letter, 16) + step)
        return letters

    for page in (body for body in objects.values() if b"/Type /Page\n" in body):
        fonts = {
            name.decode(): letters_of(objects[number])
            for name, number in re.findall(rb"/(F\d+) (\d+) 0 R", page)
        }
        pieces = re.findall(r"(?s)/(F\d+) [\d.]+ Tf(.*?)\nET", stream(b"/Contents", page))
        yield [
            "".join(
                fonts[font].get(int(glyph, 16), "?")
                for glyph in re.findall("....", "".join(re.findall(r"<(\w+)> Tj", piece)))
            )
            for font, piece in pieces
        ]


program = shutil.which("chromium") or shutil.which("chromium-browser")
if not program:
    with open(os.environ["SKIP_FILE"], "w") as reason:
        reason.write("Chromium isn't on the PATH")
    sys.exit()

with server() as admin, chromium_tab(program) as send:
    for height in HEIGHTS:
        for width in (WIDTHS[0], WIDTHS[-1]):
            tree = {"width": width, "height": height, "volume": float(figure_of(width, height))}
            admin.accept(admin.call("trees/add", details=tree | {"felled_on": "2020-01-01"}))
    open_table(send, admin)
    pdf = base64.b64decode(send("Page.printToPDF", **A4_INCHES)["data"])

printed = []
for pieces in sheets_in(pdf):
    figures = [piece for piece in pieces if re.fullmatch(r"\d+\.\d{3}", piece)]
    printed += figures

    # A row that's split would leave a figure without its label or its height.
    assert pieces.count("estimate") + pieces.count("1 tree") == len(figures), pieces
    cells = [(int(width), height) for height, width in (figure.split(".") for figure in figures)]
    for width, height in cells:
        assert f"{width} cm" in pieces, f"{width} cm has no heading among {pieces}"
    rows = {(WIDTHS.index(width) // 12, height) for width, height in cells}
    heights = [piece for piece in pieces if re.fullmatch(r"\d+ m", piece)]
    assert sorted(heights) == sorted(f"{height} m" for _, height in rows), pieces

assert sorted(printed) == sorted(figure_of(width, height) for width in WIDTHS for height in HEIGHTS)
