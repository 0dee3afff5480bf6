"""What the scripts use to start the built server, and to call it as the page would."""
import fcntl
import json
import os
import subprocess
import time
import urllib.error
import urllib.request
import uuid
from contextlib import contextmanager
from pathlib import Path

URL = os.environ["URL"]
LOG = Path("server.log")
PASSWORD = "a-long-test-password"


class Refusal(Exception):
    def __init__(self, export, reply):
        super().__init__(f"{export} got {reply.code}: {reply.read()}")
        self.status = reply.code


class Person:
    cookie = ""

    def call(self, export, **arguments):
        headers = {"Content-Type": "application/json", "Origin": URL, "Cookie": self.cookie}
        headers["Idempotency-Key"] = str(uuid.uuid4())  # The page sends one with each save.
        request = urllib.request.Request(f"{URL}/_calls/{export}", json.dumps(arguments).encode(), headers)
        try:
            with urllib.request.urlopen(request, timeout=60) as reply:
                if cookies := reply.headers.get_all("Set-Cookie"):
                    self.cookie = "; ".join(cookie.split(";")[0] for cookie in cookies)
                return json.loads(reply.read() or "null")
        except urllib.error.HTTPError as reply:
            raise Refusal(export, reply) from None


def signed_in(name):
    person = Person()
    person.call("account/sign_in", email=f"{name}@example.com", password=PASSWORD)
    return person


def eventually(attempt):
    deadline = time.monotonic() + 60
    while not (answer := attempt()):
        assert time.monotonic() < deadline, LOG.read_text()[-2000:]
        time.sleep(0.05)
    return answer


def is_serving():
    try:
        return urllib.request.urlopen(f"{URL}/healthz", timeout=5).status == 200
    except OSError:
        return False


@contextmanager
def apart_from_browser():
    """Any number of scripts can be in here at once, but not while play.sh runs. That file says why."""
    with Path(__file__).with_name("play.sh").open() as lock:
        fcntl.flock(lock, fcntl.LOCK_SH)
        yield


@contextmanager
def serving():
    settings = {"ADMIN_EMAIL": "admin@example.com", "ADMIN_PASSWORD": PASSWORD, "SMTP": "log"}
    with apart_from_browser(), LOG.open("w") as log:
        server = subprocess.Popen([os.environ["PROGRAM"]], env=os.environ | settings, stdout=log, stderr=log)
        try:
            eventually(is_serving)
            yield
        finally:
            server.terminate()
            server.wait()
