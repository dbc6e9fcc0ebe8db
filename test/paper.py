"""Prints a screen on A4 sheets in Chromium, for the scripts beside this file to read back."""
import base64
import json
import os
import re
import shutil
import subprocess
import sys
import time
import zlib
from contextlib import contextmanager


@contextmanager
def chromium_tab():
    """Gives a function that sends the tab a DevTools command, and returns its result."""
    program = shutil.which("chromium") or shutil.which("chromium-browser")
    if not program:
        with open(os.environ["SKIP_FILE"], "w") as reason:
            reason.write("Chromium isn't on the PATH")
        sys.exit()

    flags = "--headless --no-sandbox --no-first-run --user-data-dir=profile --remote-debugging-pipe"
    command = ["sh", "-c", f'exec "$0" {flags} 3<&0 4>&1 >chromium.log 2>&1', program]
    process = subprocess.Popen(command, stdin=subprocess.PIPE, stdout=subprocess.PIPE)
    session = {}

    def send(method, **params):
        request = {"id": 1, "method": method, "params": params} | session
        process.stdin.write(json.dumps(request).encode() + b"\0")
        process.stdin.flush()
        while True:
            reply = json.loads(b"".join(iter(next_byte, b"\0")))
            if "id" in reply:
                return reply["result"]

    def next_byte():
        return process.stdout.read(1) or sys.exit("Chromium has stopped")

    try:
        tab = send("Target.createTarget", url="about:blank")
        session |= send("Target.attachToTarget", flatten=True, **tab)
        yield send
    finally:
        process.terminate()
        process.wait()


def open_screen(send, client, path, selector):
    for cookie in client.headers["cookie"].split("; "):
        name, value = cookie.split("=", 1)
        send("Network.setCookie", name=name, value=value, url=os.environ["URL"])
    send("Page.navigate", url=os.environ["URL"] + path)
    for _ in range(600):
        found = send("Runtime.evaluate", expression=f"!!document.querySelector('{selector}')")
        if found["result"].get("value"):
            return
        time.sleep(0.1)
    raise TimeoutError(f"{path} didn't open")


def print_on_a4(send):
    return base64.b64decode(send("Page.printToPDF", paperWidth=8.27, paperHeight=11.69)["data"])


def sheets_in(pdf):
    """Gives each sheet's pieces of text. This reads only the PDFs that Chromium writes."""
    objects = dict(re.findall(rb"(?s)(\d+) 0 obj(.*?)\nendobj", pdf))

    def stream(key, within):
        head, data = objects[re.search(key + rb" (\d+) 0 R", within)[1]].split(b"stream\n", 1)
        return (zlib.decompress(data) if b"/FlateDecode" in head else data).decode()

    def letters_of(font):
        letters, table = {}, stream(b"/ToUnicode", font).split("endcodespacerange")[1]
        for first, last, letter in re.findall(r"(?m)^<(\w+)> (?:<(\w+)> )?<(\w{4})>$", table):
            for step in range(int(last or first, 16) - int(first, 16) + 1):
                letters[int(first, 16) + step] = chr(int(letter, 16) + step)
        return letters

    for page in (body for body in objects.values() if b"/Type /Page\n" in body):
        fonts = {
            name.decode(): letters_of(objects[number])
            for name, number in re.findall(rb"/(F\d+) (\d+) 0 R", page)
        }
        pieces = re.findall(r"(?s)/(F\d+) [\d.]+ Tf(.*?)\nET", stream(b"/Contents", page))
        yield [
            "".join(
                fonts[font].get(int(glyph, 16), "?")
                for glyph in re.findall("....", "".join(re.findall(r"<(\w+)> Tj", piece)))
            )
            for font, piece in pieces
        ]
