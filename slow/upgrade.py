#!/usr/bin/env python3
"""Checks that an older build's data opens with the same badges, and is edited by today's markup.

Usage: slow/upgrade.py OLD NEW [PORT], where OLD is any build without POST /password, and NEW is
today's.
"""
import json
import os
import subprocess
import sys
import tempfile
import urllib.request
from contextlib import contextmanager

OLD, NEW = (os.path.abspath(path) for path in sys.argv[1:3])
PORT = sys.argv[3] if len(sys.argv) > 3 else "8472"
PASSWORD = "a long password"
PATHS = ["/badges", "/mentions", "/following", "/channels", "/channels/general/messages"]


def call(token, method, path, body=None, key=None):
    headers = {"content-type": "application/json"}
    if token:
        headers["authorization"] = f"Bearer {token}"
    if key:
        headers["idempotency-key"] = key
    data = body and json.dumps(body).encode()
    request = urllib.request.Request(f"http://127.0.0.1:{PORT}{path}", data, headers, method=method)
    return json.loads(urllib.request.urlopen(request).read() or "null")


@contextmanager
def running(program, folder):
    settings = {"PORT": PORT, "DATA": folder}
    server = subprocess.Popen(program, env=settings, stdout=subprocess.PIPE, stderr=subprocess.DEVNULL)
    try:
        assert server.stdout.readline(), "the server didn't start"
        yield
    finally:
        server.kill()
        server.wait()


def everything_of(tokens):
    return [call(token, "GET", path) for token in tokens for path in PATHS]


def sharing_nothing(answer):
    """Returns an old build's answer, with a null `shared` in each of its messages."""
    if isinstance(answer, list):
        return [sharing_nothing(item) for item in answer]
    if not isinstance(answer, dict):
        return answer
    fields = {name: sharing_nothing(value) for name, value in answer.items()}
    return {**fields, "shared": None} if "author" in answer else fields


with tempfile.TemporaryDirectory() as data:
    with running(OLD, data):
        join = lambda name: call(None, "POST", "/join", {"name": name, "password": PASSWORD})["token"]
        ann, bo = join("ann"), join("bo")
        for name in ["general", "other"]:
            call(bo, "POST", "/channels", {"name": name})
        for place in ["general", "general:1", "other", "general"]:
            call(ann, "POST", f"/channels/{place}/messages", {"text": "@bo hi"})
        reply = lambda: call(bo, "POST", "/channels/general:1/messages", {"text": "@ann hello"}, "once")
        replied = reply()
        call(bo, "POST", "/channels/general/read", {"through": 1})
        misread = ["\u00a0> @bo", "[doc](https://x.com/a),@bo"]
        ids = [call(ann, "POST", "/channels/other/messages", {"text": text})["id"] for text in misread]
        before = everything_of([ann, bo])
        assert call(bo, "GET", "/badges")["mentions"] == 4

    with running(NEW, data):
        assert reply() == sharing_nothing(replied)
        assert everything_of([ann, bo]) == sharing_nothing(before)
        for name in ["general", "other"]:
            assert call(ann, "GET", f"/channels/{name}") == {"name": name, "private": False}
        share = call(bo, "POST", "/channels/other/messages", {"text": "look", "shares": 1})
        assert share["shared"] == {"id": 1, "place": "general", "author": "ann", "text": "@bo hi"}
        for id, text in zip(ids, misread):
            assert call(ann, "PATCH", f"/messages/{id}", {"text": f"{text} !"})["mentioned"] == 0
        assert call(bo, "GET", "/badges")["mentions"] == 3

print("The old data opens as it was.")
