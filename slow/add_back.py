#!/usr/bin/env python3
"""Adds a group back to a busy private channel, straight after removing each of its people.

Usage: slow/add_back.py PROGRAM [PORT]. It takes about five minutes.
"""
import time
from concurrent.futures import ThreadPoolExecutor

from harness import Server, call, in_parallel, list_items, log_in, sign_up, timed


def slowest_post_until(root, is_over):
    slowest = 0
    while not is_over():
        began = time.monotonic()
        call(root, "POST", "/channels/other/messages", {"text": "hi"})
        slowest = max(slowest, time.monotonic() - began)
        time.sleep(0.05)
    return slowest


def add_back(people, messages):
    root, tokens = log_in("root"), sign_up(people)
    call(root, "POST", "/groups", {"name": "eng"})
    for name in people:
        call(root, "PUT", f"/groups/eng/members/{name}")
    call(root, "POST", "/channels", {"name": "other"})
    call(root, "POST", "/channels", {"name": "plans", "private": True})
    add = lambda: call(root, "PUT", "/channels/plans/members/eng")
    post = lambda text: call(root, "POST", "/channels/plans/messages", {"text": text})
    add()
    in_parallel(f"mention {len(people)} people {messages} times", post, ["@eng hi"] * messages)
    for name in people:
        call(root, "DELETE", f"/channels/plans/members/{name}")

    with ThreadPoolExecutor(1) as pool:
        adding = pool.submit(timed, "add them back", add)
        slowest = slowest_post_until(root, adding.done)
        adding.result()
    print(f"{slowest * 1000:9.0f} ms  the slowest post meanwhile")
    assert slowest < 2

    assert list_items(root, "/channels/plans/members") == sorted(people + ["root"])
    for token in tokens:
        assert call(token, "GET", "/following")["items"] == ["plans"]
        assert call(token, "GET", "/mentions")["items"] == []
        assert call(token, "GET", "/badges")["places"] == []
    post("@eng back")
    for token in tokens:
        assert call(token, "GET", "/badges")["places"] == [{"place": "plans", "unread": 1, "mentions": 1}]


for size, messages in [(100, 20_000), (500, 4_000)]:
    with Server():
        add_back([f"p{i}" for i in range(size)], messages)
