"""Starts a built server and calls it, for the scripts here and in test/.

A script's arguments are the programs to run, and then a port if it's given one. Otherwise they come
from the variables PROGRAM and PORT.
"""
import http.client
import json
import math
import os
import subprocess
import sys
import tempfile
import threading
import time
from concurrent.futures import ThreadPoolExecutor

arguments = sys.argv[1:]
has_port = arguments and arguments[-1].isdigit()
PORT = int(arguments.pop() if has_port else os.environ.get("PORT", 8471))
PROGRAMS = [os.path.abspath(path) for path in arguments or [os.environ["PROGRAM"]]]
PASSWORD = "a long password"
connections = threading.local()


def send(token, method, path, body=None, source=None, key=None):
    """Returns the answer's status and body."""
    if source or not hasattr(connections, "open"):
        address = (source or "127.0.0.1", 0)
        connections.open = http.client.HTTPConnection("127.0.0.1", PORT, 600, address)
    headers = {"content-type": "application/json"}
    if token:
        headers["authorization"] = f"Bearer {token}"
    if key:
        headers["idempotency-key"] = key
    connections.open.request(method, path, body and json.dumps(body).encode(), headers)
    response = connections.open.getresponse()
    return response.status, json.loads(response.read() or "null")


def call(token, method, path, body=None, source=None, key=None):
    status, reply = send(token, method, path, body, source, key)
    assert status < 300, (method, path, status, reply)
    return reply


def list_items(token, path, most=math.inf):
    """Returns a list's items, from as many pages as that takes. A page may end early."""
    items, cursor = [], ""
    while cursor is not None and len(items) < most:
        page = call(token, "GET", f"{path}?limit={min(200, most - len(items))}&from={cursor}")
        items, cursor = items + page["items"], page["next"]
    return items


def timed(label, work):
    began = time.monotonic()
    result = work()
    print(f"{(time.monotonic() - began) * 1000:9.0f} ms  {label}", flush=True)
    return result


def in_parallel(label, work, items, workers=16):
    vars(connections).clear()  # The server may close this thread's while it's idle.
    with ThreadPoolExecutor(workers) as pool:
        return timed(label, lambda: list(pool.map(work, items)))


class Server:
    """Runs a program on new data, with root as its owner, until the `with` block ends."""

    def __init__(self, program=PROGRAMS[0], **settings):
        self.program, self.settings = program, settings

    def __enter__(self):
        self.data = tempfile.TemporaryDirectory()
        self.start()
        return self

    def __exit__(self, *_):
        self.kill()
        self.data.cleanup()

    def start(self):
        vars(connections).clear()
        owner = {"ADMIN_NAME": "root", "ADMIN_PASSWORD": PASSWORD}
        settings = {"PORT": str(PORT), "DATA": self.data.name} | owner | self.settings
        self.process = subprocess.Popen(
            self.program, env=settings, stdout=subprocess.PIPE, stderr=subprocess.DEVNULL
        )
        assert self.process.stdout.readline(), "the server didn't start"

    def kill(self):
        self.process.kill()
        self.process.wait()

    def restart(self, program=None):
        """Kills it, and starts it or another program on the same data."""
        self.kill()
        self.program = program or self.program
        self.start()


def log_in(name):
    return call(None, "POST", "/login", {"name": name, "password": PASSWORD})["token"]


def sign_up(people):
    """Returns their tokens. One address may only sign up so many people in an hour."""

    def join(i):
        login = {"name": people[i], "password": PASSWORD}
        return call(None, "POST", "/join", login, f"127.0.1.{1 + i % 200}")["token"]

    return in_parallel("sign everyone up", join, range(len(people)), workers=4)
