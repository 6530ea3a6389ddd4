#!/usr/bin/env python3
"""Fills a built server's memory, and checks that people can still mark what they've read."""
import os
import sys
import tempfile

sys.path.append(os.path.join(os.path.dirname(os.path.abspath(__file__)), "..", "slow"))
from harness import call, in_parallel, log_in, send, sign_up, start


def say(author, place, text):
    return call(author, "POST", f"/channels/{place}/messages", {"text": text})["id"]


def read(reader, place, through, key=None):
    """Returns what's left of the badge."""
    left = call(reader, "POST", f"/channels/{place}/read", {"through": through}, key=key)
    return left["unread"], left["mentions"]


def fill_memory(root):
    """An administrator's posts go on until the store's reserve is used up too."""

    def post_until_refused(text):
        while (status := send(root, "POST", "/channels/big/messages", {"text": text})[0]) == 201:
            pass
        assert status == 507

    for size in [8_000, 500, 1]:
        in_parallel(f"fill memory with posts of size {size}", post_until_refused, ["x" * size] * 8)


with tempfile.TemporaryDirectory() as data:
    server = start(data, STET_MEMORY="400M")
    try:
        root, [bo] = log_in("root"), sign_up(["bo"])
        for name in ["small", "big"]:
            call(root, "POST", "/channels", {"name": name})
        call(bo, "PUT", "/channels/small/follow")
        ids = [say(root, "small", "hi @bo") for _ in range(50)]

        fill_memory(root)
        assert read(bo, "small", ids[4]) == (45, 45)

        server.kill()
        server.wait()
        server = start(data, STET_MEMORY="400M")
        assert call(bo, "GET", "/badges")["places"] == [{"place": "small", "unread": 45, "mentions": 45}]
    finally:
        server.kill()
        server.wait()
