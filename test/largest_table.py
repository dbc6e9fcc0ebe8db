#!/usr/bin/env python3
"""Fills the largest table through the built server, restarts that, and reads every cell back."""
import http.client
import json
import os
import subprocess
import time
from concurrent.futures import ThreadPoolExecutor
from contextlib import contextmanager

ADMIN = {"email": "admin@example.com", "password": "a-long-password"}
SIZES = [(width, height) for height in range(4, 61, 2) for width in range(8, 153, 4)]
headers = {"content-type": "application/json", "origin": os.environ["URL"]}


def call(name, **arguments):
    connection = http.client.HTTPConnection("127.0.0.1", int(os.environ["PORT"]), timeout=60)
    connection.request("POST", f"/_calls/{name}", json.dumps(arguments), headers)
    reply = connection.getresponse()
    body = reply.read()
    connection.close()
    assert reply.status == 200, f"{name}: {reply.status} {body}"
    if name == "account/sign_in":
        cookies = reply.headers.get_all("set-cookie")
        headers["cookie"] = "; ".join(cookie.split(";")[0] for cookie in cookies)
    return json.loads(body)


def sign_in():
    headers.pop("cookie", None)
    for _ in range(300):
        try:
            return call("account/sign_in", **ADMIN)
        except ConnectionError:
            time.sleep(0.1)
    raise TimeoutError("the server didn't start")


@contextmanager
def server():
    settings = {"ADMIN_EMAIL": ADMIN["email"], "ADMIN_PASSWORD": ADMIN["password"]}
    with open("server.log", "a") as log:
        process = subprocess.Popen([os.environ["PROGRAM"]], env=os.environ | settings, stderr=log)
    try:
        sign_in()
        yield
    finally:
        process.terminate()
        process.wait()


def volume_of(width, height):
    return round(width * width * height / 26_000, 3)


def enter(size):
    width, height = size
    details = {"width": width, "height": height, "volume": volume_of(width, height)}
    return call("trees/add", details=details | {"felled_on": "2020-01-01"})


def enter_and_accept(size):
    call("review/accept", seen=call("trees/one", id=enter(size))["version"])


def timed(name):
    began = time.monotonic()
    result = call(name)
    print(f"{name}: {time.monotonic() - began:.3f} s")
    return result


with server(), ThreadPoolExecutor(8) as pool:
    list(pool.map(enter_and_accept, SIZES * 3))
    list(pool.map(enter, SIZES[:20]))

with server():
    cells = timed("volumes/current")["cells"]
    assert [cell["figure"] for cell in cells] == [{"measured": volume_of(*size)} for size in SIZES]
    assert all(cell["tree_count"] == 3 and not cell["is_suspicious"] for cell in cells)
    assert timed("review/queue")["total"] == 20
    assert len(timed("tree_lists/everyones")) == len(SIZES) * 3 + 20
