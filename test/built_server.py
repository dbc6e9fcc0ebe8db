"""Runs the built server for the scripts beside this file, and calls it as its page would."""
import http.client
import json
import os
import re
import subprocess
import time
from contextlib import contextmanager

PASSWORD = "a-long-password"
ADMIN_EMAIL = "admin@example.com"


class Refused(Exception):
    pass


class Client:
    def __init__(self):
        self.headers = {"content-type": "application/json", "origin": os.environ["URL"]}

    def call(self, export, **arguments):
        connection = http.client.HTTPConnection("127.0.0.1", int(os.environ["PORT"]), timeout=60)
        connection.request("POST", f"/_calls/{export}", json.dumps(arguments), self.headers)
        reply = connection.getresponse()
        body = reply.read()
        connection.close()
        if reply.status != 200:
            raise Refused(f"{export}: {reply.status} {body.decode()}")
        if cookies := reply.headers.get_all("set-cookie"):
            self.headers["cookie"] = "; ".join(cookie.split(";")[0] for cookie in cookies)
        return json.loads(body)

    def timed(self, export, **arguments):
        began = time.monotonic()
        result = self.call(export, **arguments)
        print(f"{export}: {time.monotonic() - began:.3f} s")
        return result

    def accept(self, tree_id):
        self.call("review/accept", seen=self.call("trees/one", id=tree_id)["version"])


def signed_in_admin():
    admin = Client()
    for _ in range(300):
        try:
            admin.call("account/sign_in", email=ADMIN_EMAIL, password=PASSWORD)
            return admin
        except ConnectionError:
            time.sleep(0.1)
    raise TimeoutError("the server didn't start")


def invited(admin, name):
    grower, email = Client(), f"{name}@example.com"
    admin.call("people/invite", name=name, email=email, role="grower")
    grower.call("reset/set_password", code=mailed_code(email), password=PASSWORD)
    grower.call("account/sign_in", email=email, password=PASSWORD)
    return grower


def mailed_code(email):
    """The server logs each mail, whose first line is a link that ends in the code."""
    for _ in range(300):
        with open("server.log") as log:
            if mail := re.search(rf'to "{email}".*\n(?:.*\n)*?.* mail: +"\S+#(\S+)"\n', log.read()):
                return mail[1]
        time.sleep(0.1)
    raise TimeoutError(f"no code was mailed to {email}")


@contextmanager
def server(**settings):
    """Gives the admin's client. A second start has the data of the first."""
    settings |= {"ADMIN_EMAIL": ADMIN_EMAIL, "ADMIN_PASSWORD": PASSWORD, "SMTP": "log"}
    with open("server.log", "a") as log:
        process = subprocess.Popen([os.environ["PROGRAM"]], env=os.environ | settings, stderr=log)
    try:
        yield signed_in_admin()
    finally:
        process.terminate()
        process.wait()
