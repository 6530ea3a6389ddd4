"""Starts a built server and calls it. PROGRAM and PORT are the script's arguments, or variables."""
import http.client
import json
import os
import subprocess
import sys
import threading
import time
from concurrent.futures import ThreadPoolExecutor

PROGRAM = os.path.abspath(sys.argv[1] if len(sys.argv) > 1 else os.environ["PROGRAM"])
PORT = int(sys.argv[2] if len(sys.argv) > 2 else os.environ.get("PORT", 8471))
PASSWORD = "a long password"
connections = threading.local()


def send(token, method, path, body=None, source=None, key=None):
    """Returns the answer's status and body."""
    if source or not hasattr(connections, "open"):
        address = (source or "127.0.0.1", 0)
        connections.open = http.client.HTTPConnection("127.0.0.1", PORT, 600, address)
    headers = {"content-type": "application/json"}
    if token:
        headers["authorization"] = f"Bearer {token}"
    if key:
        headers["idempotency-key"] = key
    connections.open.request(method, path, body and json.dumps(body).encode(), headers)
    response = connections.open.getresponse()
    return response.status, json.loads(response.read() or "null")


def call(token, method, path, body=None, source=None, key=None):
    status, reply = send(token, method, path, body, source, key)
    assert status < 300, (method, path, status, reply)
    return reply


def timed(label, work):
    began = time.monotonic()
    result = work()
    print(f"{(time.monotonic() - began) * 1000:9.0f} ms  {label}", flush=True)
    return result


def in_parallel(label, work, items, workers=16):
    vars(connections).clear()  # The server may close this thread's while it's idle.
    with ThreadPoolExecutor(workers) as pool:
        return timed(label, lambda: list(pool.map(work, items)))


def start(folder, **more_settings):
    vars(connections).clear()
    settings = {"PORT": str(PORT), "DATA": folder, "ADMIN_NAME": "root", "ADMIN_PASSWORD": PASSWORD}
    server = subprocess.Popen(
        PROGRAM, env=settings | more_settings, stdout=subprocess.PIPE, stderr=subprocess.DEVNULL
    )
    assert server.stdout.readline(), "the server didn't start"
    return server


def log_in(name):
    return call(None, "POST", "/login", {"name": name, "password": PASSWORD})["token"]


def sign_up(people):
    """Returns their tokens. One address may only sign up so many people in an hour."""

    def join(i):
        login = {"name": people[i], "password": PASSWORD}
        return call(None, "POST", "/join", login, f"127.0.1.{1 + i % 200}")["token"]

    return in_parallel("sign everyone up", join, range(len(people)), workers=4)
