#!/usr/bin/env python3
"""Runs a built server at its limits, checks its answers and prints how long each takes.

Usage: slow/largest.py PROGRAM [PORT]. It needs Linux, and takes a few minutes.
"""
import time

from harness import Server, call, in_parallel, list_items, log_in, sign_up, timed

PEOPLE, GROUPS, LISTINGS, DEPTH, BACKLOG, SHARES = 5_000, 2_000, 100_000, 32, 200_000, 50_000


def fill_groups(root, people):
    """Returns the groups. The first holds everyone, at the end of the longest chain."""
    groups = [f"g{i:031}" for i in range(GROUPS)]
    in_parallel("create the groups", lambda name: call(root, "POST", "/groups", {"name": name}), groups)
    pairs = list(zip(groups, groups[1:DEPTH])) + [(groups[DEPTH - 1], name) for name in people]
    hub, rest = groups[DEPTH], groups[DEPTH + 1:]
    pairs += [(hub, group) for group in rest]
    pairs += [(rest[i % len(rest)], people[i // len(rest)]) for i in range(LISTINGS - len(pairs) - 1)]
    put = lambda pair: call(root, "PUT", "/groups/%s/members/%s" % pair)
    in_parallel("fill the groups", put, pairs)
    timed("nest the group that holds the most", lambda: put((groups[DEPTH - 3], hub)))
    return groups


def mention_everyone(root, reader, groups):
    text = {"text": f"@{groups[0]} ".ljust(8_000, "x")}
    posted = timed("mention everyone", lambda: call(root, "POST", "/channels/all/messages", text))
    assert posted["mentioned"] == PEOPLE - 1
    path = f"/messages/{posted['id']}"
    page = timed("list its reasons", lambda: call(root, "GET", f"{path}/mentions?limit=200"))
    assert page["items"][0]["reason"]["via"] == groups[:DEPTH]
    timed("edit it", lambda: call(root, "PATCH", path, {"text": f"@{groups[1]}"}))
    timed("reply to it", lambda: call(root, "POST", f"/channels/all:{posted['id']}/messages", text))
    timed("delete it", lambda: call(root, "DELETE", path))
    assert call(reader, "GET", "/badges")["mentions"] == 1
    timed("delete the reply", lambda: call(root, "DELETE", f"/messages/{posted['id'] + 2}"))
    assert call(reader, "GET", "/badges")["places"] == []


def edit_without_the_group(root, groups):
    def text(letter):
        return {"text": " @".join([f"@{groups[0]}"] + [f"{letter}{i}" for i in range(1_290)])}

    path = f"/messages/{call(root, 'POST', '/channels/all/messages', text('a'))['id']}"
    timed("replace all of its names but one", lambda: call(root, "PATCH", path, text("b")))
    timed("delete the largest group", lambda: call(root, "DELETE", f"/groups/{groups[DEPTH - 1]}"))
    edited = timed("keep everyone's old reason", lambda: call(root, "PATCH", path, text("c")))
    assert edited["mentioned"] == PEOPLE - 1
    assert timed("drop everyone", lambda: call(root, "PATCH", path, {"text": "hi"}))["mentioned"] == 0
    call(root, "DELETE", path)


def fill_channel(root, tokens):
    call(root, "POST", "/channels", {"name": "news"})
    in_parallel("everyone follows a channel", lambda token: call(token, "PUT", "/channels/news/follow"), tokens)
    for label in ["post to them all", "post to them again"]:
        posted = timed(label, lambda: call(root, "POST", "/channels/news/messages", {"text": "hello"}))
    assert call(tokens[0], "POST", "/channels/news/read", {"through": posted["id"]})["unread"] == 0
    assert call(tokens[1], "GET", "/badges")["unread"] == 2


def build_backlog(root, reader, name):
    post = lambda _: call(root, "POST", "/channels/all/messages", {"text": f"@{name} hello"})
    in_parallel(f"post {BACKLOG} mentions", post, range(BACKLOG))
    badges = timed("count the badges", lambda: call(reader, "GET", "/badges"))
    assert (badges["unread"], badges["mentions"]) == (BACKLOG, BACKLOG)
    for path in ["/mentions", "/following", "/channels/all/messages", "/channels/all/unread",
                 "/channels/all/unread-mentions"]:
        page = timed(f"GET {path}", lambda: call(reader, "GET", f"{path}?limit=200"))
        assert len(page["items"]) == 200
    own = timed("skip one's own messages", lambda: call(root, "GET", "/channels/all/unread"))
    assert own["items"] == []
    through = {"through": badges["as_of"] - 1}
    timed("read all but one", lambda: call(reader, "POST", "/channels/all/read", through))


def share_the_longest(root, reader, name, groups):
    """Uses texts that take the most room in JSON, and leaves no badge behind."""
    call(root, "POST", "/channels", {"name": "shares"})
    path, longest = "/channels/shares/messages", lambda start: start.ljust(8_000, "\x01")
    first = call(root, "POST", path, {"text": longest("a")})["id"]
    original = f"/messages/{first}"
    to_all = {"text": longest(f"@{groups[0]} "), "shares": first}
    share = lambda: call(root, "POST", path, to_all, key="share")
    posted = timed("share with a comment to everyone", share)
    assert posted["mentioned"] == PEOPLE - 1 and posted["shared"]["text"] == longest("a")

    post = lambda text: call(root, "POST", path, {"text": text, "shares": first})
    in_parallel(f"share it {SHARES} times", post, ["look"] * SHARES)
    call(reader, "PUT", "/channels/shares/follow")
    last = [post(longest(f"@{name} ")) for _ in range(200)][-1]
    timed("edit the original", lambda: call(root, "PATCH", original, {"text": longest("b")}))
    for listing in [path, "/channels/shares/unread", "/channels/shares/unread-mentions", "/mentions"]:
        items = timed(f"GET {listing}", lambda: list_items(reader, listing, most=200))
        assert len(items) == 200
        assert all(item.get("message", item)["shared"]["text"] == longest("b") for item in items)
    assert timed("retry the first share", share)["shared"]["text"] == longest("b")
    timed("delete the original", lambda: call(root, "DELETE", original))
    assert share() == {**posted, "shared": None}
    call(root, "DELETE", f"/messages/{posted['id']}")
    call(reader, "POST", "/channels/shares/read", {"through": last["id"]})


def fill_private_channel(root, groups, people):
    """Leaves just the last two people with root in "plans"."""
    call(root, "POST", "/channels", {"name": "plans", "private": True})
    text = {"text": f"@{groups[0]} ".ljust(8_000, "x")}
    post = lambda: call(root, "POST", "/channels/plans/messages", text)
    assert timed("leave everyone out", post)["left_out"] == PEOPLE - 1
    timed("add everyone", lambda: call(root, "PUT", f"/channels/plans/members/{groups[0]}"))
    assert len(timed("list the members", lambda: call(root, "GET", "/channels/plans/members?limit=200"))["items"]) == 200
    posted = timed("mention every member", post)
    assert (posted["mentioned"], posted["left_out"]) == (PEOPLE - 1, 0)
    path = f"/messages/{posted['id']}"
    timed("edit it", lambda: call(root, "PATCH", path, {"text": f"@{groups[1]}"}))
    remove = lambda name: call(root, "DELETE", f"/channels/plans/members/{name}")
    in_parallel("remove all but two", remove, people[:-2])
    assert timed("count its mentions", lambda: call(root, "GET", path))["mentioned"] == 2
    call(root, "DELETE", path)


def build_private_backlog(root, people):
    def post(_):
        text = {"text": f"@{people[0]} @{people[1]}"}
        first = call(root, "POST", "/channels/plans/messages", text)["id"]
        call(root, "POST", f"/channels/plans:{first}/messages", text)

    in_parallel(f"post {BACKLOG} private mentions", post, range(BACKLOG // 2))


def everything_of(token):
    lists = [call(token, "GET", path)["items"] for path in ["/mentions", "/following"]]
    return call(token, "GET", "/badges")["places"] + lists[0] + lists[1]


def remove_with_backlog(root, tokens, people, server):
    """Takes the two members of "plans", who have no other mentions and follow nothing else."""
    (bo, cy), path = tokens, f"/channels/plans/members/{people[0]}"
    build_private_backlog(root, people)
    kept = call(cy, "GET", "/badges")
    assert kept["mentions"] == BACKLOG and call(bo, "GET", "/badges") == kept

    timed("remove one of the two", lambda: call(root, "DELETE", path))
    assert timed("list what they have left", lambda: everything_of(bo)) == []
    time.sleep(1.5)  # so that the sweep is under way
    timed("write during the sweep", lambda: call(root, "PUT", "/channels/all/follow"))
    restart(server)
    assert everything_of(bo) == [] and call(cy, "GET", "/badges") == kept
    timed("add them again", lambda: call(root, "PUT", path))
    assert everything_of(bo) == ["plans"] and call(cy, "GET", "/badges") == kept


def restart(server):
    timed("start again after a kill", server.restart)


with Server() as server:
    root = log_in("root")
    people = [f"p{i:031}" for i in range(PEOPLE - 1)]
    tokens = sign_up(people)
    reader = tokens[0]
    call(root, "POST", "/channels", {"name": "all"})
    call(reader, "PUT", "/channels/all/follow")
    groups = fill_groups(root, people)
    mention_everyone(root, reader, groups)
    share_the_longest(root, reader, people[0], groups)
    fill_private_channel(root, groups, people)
    edit_without_the_group(root, groups)
    fill_channel(root, tokens)
    build_backlog(root, reader, people[0])
    with open(f"/proc/{server.process.pid}/status") as status:
        print(next(line for line in status if line.startswith("VmHWM")), end="")

    restart(server)
    assert call(reader, "GET", "/badges")["places"] == [{"place": "all", "unread": 1, "mentions": 1}]

    for token in tokens[-2:]:
        call(token, "DELETE", "/channels/news/follow")
    remove_with_backlog(root, tokens[-2:], people[-2:], server)
