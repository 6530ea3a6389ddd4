#!/usr/bin/env python3
"""Fills a built server's memory, and checks that people can still mark what they've read."""
import os
import sys

sys.path.append(os.path.join(os.path.dirname(os.path.abspath(__file__)), "..", "slow"))
from harness import PASSWORD, Server, call, in_parallel, log_in, send, sign_up

# Enough that the marks can't get by on what happens to be left over.
THREADS = 3_000


def say(author, place, text):
    return call(author, "POST", f"/channels/{place}/messages", {"text": text})["id"]


def read(reader, place, through, key=None):
    """Returns what's left of the badge."""
    left = call(reader, "POST", f"/channels/{place}/read", {"through": through}, key=key)
    return left["unread"], left["mentions"]


def fill_memory(root):
    """An administrator's posts go on until the store's reserve is used up too."""

    def post_until_refused(text):
        while (status := send(root, "POST", "/channels/big/messages", {"text": text})[0]) == 201:
            pass
        assert status == 507

    for size in [8_000, 500, 1]:
        in_parallel(f"fill memory with posts of size {size}", post_until_refused, ["x" * size] * 8)


def start_threads(root, names):
    """Returns each new thread, with the ids of its two replies, which mention these people."""

    def start_thread(_):
        place = f"threads:{say(root, 'threads', 'hi')}"
        return place, [say(root, place, " ".join(f"@{name}" for name in names)) for _ in range(2)]

    call(root, "POST", "/channels", {"name": "threads"})
    return in_parallel("start the threads", start_thread, range(THREADS))


def read_each_thread(reader, threads, has_keys):
    def read_thread(thread):
        place, replies = thread
        for left, id in zip([1, 0], replies):
            assert read(reader, place, id, f"key-{id}" if has_keys else None) == (left, left)

    in_parallel("read each thread, a reply at a time", read_thread, threads)


with Server(STET_MEMORY="400M") as server:
    root, [bo, cy, di] = log_in("root"), sign_up(["bo", "cy", "di"])
    for name in ["small", "big"]:
        call(root, "POST", "/channels", {"name": name})
    call(bo, "PUT", "/channels/small/follow")
    ids = [say(root, "small", "hi @bo") for _ in range(50)]
    threads = start_threads(root, ["cy", "di"])

    # Cy has only messages here, and Di only mentions. Their marks are far behind.
    call(cy, "PUT", "/channels/big/follow")
    late = [say(root, "big", "@di hi") for _ in range(3)]
    assert read(cy, "big", 1) == (3, 0) and read(di, "big", 1) == (0, 3)

    fill_memory(root)
    assert read(bo, "small", ids[4]) == (45, 45)
    read_each_thread(cy, threads, has_keys=False)
    fill_memory(root)
    read_each_thread(di, threads, has_keys=True)
    fill_memory(root)
    now = call(cy, "GET", "/badges")
    assert read(cy, "big", late[0]) == (now["unread"] - 1, 0) and read(di, "big", late[0]) == (0, 2)
    assert read(cy, "big", now["as_of"]) == read(di, "big", now["as_of"]) == (0, 0)

    # A leaked password can be changed too.
    change = {"old_password": PASSWORD, "new_password": "a brand new long phrase"}
    cy = call(cy, "POST", "/password", change)["token"]

    server.restart()
    assert call(bo, "GET", "/badges")["places"] == [{"place": "small", "unread": 45, "mentions": 45}]
    assert call(cy, "GET", "/badges")["places"] == call(di, "GET", "/badges")["places"] == []
    assert all(mention["is_read"] for mention in call(di, "GET", "/mentions")["items"])
