#!/usr/bin/env python3
"""Checks that an older build's data opens with the same badges, and is edited by today's markup.

Usage: slow/upgrade.py OLD NEW [PORT], where OLD is any build without POST /password, and NEW is
today's.
"""
from harness import PROGRAMS, Server, call, sign_up

OLD, NEW = PROGRAMS
PATHS = ["/badges", "/mentions", "/following", "/channels", "/channels/general/messages"]


def everything_of(tokens):
    return [call(token, "GET", path) for token in tokens for path in PATHS]


def sharing_nothing(answer):
    """Returns an old build's answer, with a null `shared` in each of its messages."""
    if isinstance(answer, list):
        return [sharing_nothing(item) for item in answer]
    if not isinstance(answer, dict):
        return answer
    fields = {name: sharing_nothing(value) for name, value in answer.items()}
    return {**fields, "shared": None} if "author" in answer else fields


with Server(OLD) as server:
    ann, bo = sign_up(["ann", "bo"])
    for name in ["general", "other"]:
        call(bo, "POST", "/channels", {"name": name})
    for place in ["general", "general:1", "other", "general"]:
        call(ann, "POST", f"/channels/{place}/messages", {"text": "@bo hi"})
    reply = lambda: call(bo, "POST", "/channels/general:1/messages", {"text": "@ann hello"}, key="once")
    replied = reply()
    call(bo, "POST", "/channels/general/read", {"through": 1})
    misread = ["\u00a0> @bo", "[doc](https://x.com/a),@bo"]
    ids = [call(ann, "POST", "/channels/other/messages", {"text": text})["id"] for text in misread]
    before = everything_of([ann, bo])
    assert call(bo, "GET", "/badges")["mentions"] == 4

    server.restart(NEW)
    assert reply() == sharing_nothing(replied)
    assert everything_of([ann, bo]) == sharing_nothing(before)
    for name in ["general", "other"]:
        assert call(ann, "GET", f"/channels/{name}") == {"name": name, "private": False}
    share = call(bo, "POST", "/channels/other/messages", {"text": "look", "shares": 1})
    assert share["shared"] == {"id": 1, "place": "general", "author": "ann", "text": "@bo hi"}
    for id, text in zip(ids, misread):
        assert call(ann, "PATCH", f"/messages/{id}", {"text": f"{text} !"})["mentioned"] == 0
    assert call(bo, "GET", "/badges")["mentions"] == 3

print("The old data opens as it was.")
