#!/usr/bin/env python3
"""Runs a built server at its limits, checks its answers and prints how long each takes.

Usage: slow/largest.py PROGRAM [PORT]. It needs Linux, and takes a few minutes.

Each step at the bottom relies only on the `Team`, so they work in any order. To keep that true, a
step makes its own channel and leaves the groups as it found them. It leaves no badge, mention or
following behind, except for root and for people whom it has reserved.
"""
import time

from harness import Server, call, in_parallel, list_items, log_in, sign_up, timed

PEOPLE, GROUPS, LISTINGS, DEPTH, BACKLOG, SHARES = 5_000, 2_000, 100_000, 32, 200_000, 50_000


def add_member(root, pair):
    call(root, "PUT", "/groups/%s/members/%s" % pair)


def fill_groups(root, people):
    """Returns the groups. The first holds everyone, at the end of the longest chain."""
    groups = [f"g{i:031}" for i in range(GROUPS)]
    in_parallel("create the groups", lambda name: call(root, "POST", "/groups", {"name": name}), groups)
    pairs = list(zip(groups, groups[1:DEPTH])) + [(groups[DEPTH - 1], name) for name in people]
    hub, rest = groups[DEPTH], groups[DEPTH + 1:]
    pairs += [(hub, group) for group in rest]
    pairs += [(rest[i % len(rest)], people[i // len(rest)]) for i in range(LISTINGS - len(pairs) - 1)]
    put = lambda pair: add_member(root, pair)
    in_parallel("fill the groups", put, pairs)
    timed("nest the group that holds the most", lambda: put((groups[DEPTH - 3], hub)))
    return groups


class Team:
    """The most people and groups that there can be. The first group holds everyone but root."""

    def __init__(self):
        self.root = log_in("root")
        self.people = [f"p{i:031}" for i in range(PEOPLE - 1)]
        self.tokens = sign_up(self.people)
        self.groups = fill_groups(self.root, self.people)
        self.unreserved = zip(self.people, self.tokens)

    def reserve(self):
        """Returns the name and token of someone who has no badge or mention, and follows nothing."""
        return next(self.unreserved)


def restart(server):
    timed("start again after a kill", server.restart)


def mention_everyone(team):
    root, groups, (_, reader) = team.root, team.groups, team.reserve()
    call(root, "POST", "/channels", {"name": "all"})
    call(reader, "PUT", "/channels/all/follow")
    text = {"text": f"@{groups[0]} ".ljust(8_000, "x")}
    posted = timed("mention everyone", lambda: call(root, "POST", "/channels/all/messages", text))
    assert posted["mentioned"] == PEOPLE - 1
    path = f"/messages/{posted['id']}"
    page = timed("list its reasons", lambda: call(root, "GET", f"{path}/mentions?limit=200"))
    assert page["items"][0]["reason"]["via"] == groups[:DEPTH]
    timed("edit it", lambda: call(root, "PATCH", path, {"text": f"@{groups[1]}"}))
    timed("reply to it", lambda: call(root, "POST", f"/channels/all:{posted['id']}/messages", text))
    timed("delete it", lambda: call(root, "DELETE", path))
    assert call(reader, "GET", "/badges")["mentions"] == 1
    timed("delete the reply", lambda: call(root, "DELETE", f"/messages/{posted['id'] + 2}"))
    assert call(reader, "GET", "/badges")["places"] == []


def edit_without_the_group(team):
    root, groups = team.root, team.groups
    call(root, "POST", "/channels", {"name": "edits"})

    def text(letter):
        return {"text": " @".join([f"@{groups[0]}"] + [f"{letter}{i}" for i in range(1_290)])}

    path = f"/messages/{call(root, 'POST', '/channels/edits/messages', text('a'))['id']}"
    timed("replace all of its names but one", lambda: call(root, "PATCH", path, text("b")))
    largest = groups[DEPTH - 1]
    timed("delete the largest group", lambda: call(root, "DELETE", f"/groups/{largest}"))
    edited = timed("keep everyone's old reason", lambda: call(root, "PATCH", path, text("c")))
    assert edited["mentioned"] == PEOPLE - 1
    assert timed("drop everyone", lambda: call(root, "PATCH", path, {"text": "hi"}))["mentioned"] == 0
    call(root, "DELETE", path)

    call(root, "POST", "/groups", {"name": largest})
    pairs = [(groups[DEPTH - 2], largest)] + [(largest, name) for name in team.people]
    in_parallel("put the group back", lambda pair: add_member(root, pair), pairs)


def fill_channel(team):
    root, tokens, (_, reader), (_, idler) = team.root, team.tokens, team.reserve(), team.reserve()
    call(root, "POST", "/channels", {"name": "news"})
    in_parallel("everyone follows a channel", lambda token: call(token, "PUT", "/channels/news/follow"), tokens)
    for label in ["post to them all", "post to them again"]:
        posted = timed(label, lambda: call(root, "POST", "/channels/news/messages", {"text": "hello"}))
    assert call(reader, "POST", "/channels/news/read", {"through": posted["id"]})["unread"] == 0
    assert call(idler, "GET", "/badges")["unread"] == 2
    in_parallel("everyone leaves it", lambda token: call(token, "DELETE", "/channels/news/follow"), tokens)


def build_backlog(team, server):
    root, (name, reader) = team.root, team.reserve()
    call(root, "POST", "/channels", {"name": "busy"})
    call(reader, "PUT", "/channels/busy/follow")
    post = lambda _: call(root, "POST", "/channels/busy/messages", {"text": f"@{name} hello"})
    in_parallel(f"post {BACKLOG} mentions", post, range(BACKLOG))
    badges = timed("count the badges", lambda: call(reader, "GET", "/badges"))
    assert (badges["unread"], badges["mentions"]) == (BACKLOG, BACKLOG)
    for path in ["/mentions", "/following", "/channels/busy/messages", "/channels/busy/unread",
                 "/channels/busy/unread-mentions"]:
        page = timed(f"GET {path}", lambda: call(reader, "GET", f"{path}?limit=200"))
        assert len(page["items"]) == 200
    own = timed("skip one's own messages", lambda: call(root, "GET", "/channels/busy/unread"))
    assert own["items"] == []
    through = {"through": badges["as_of"] - 1}
    timed("read all but one", lambda: call(reader, "POST", "/channels/busy/read", through))
    with open(f"/proc/{server.process.pid}/status") as status:
        print(next(line for line in status if line.startswith("VmHWM")), end="")

    restart(server)
    assert call(reader, "GET", "/badges")["places"] == [{"place": "busy", "unread": 1, "mentions": 1}]


def share_the_longest(team):
    """Uses texts that take the most room in JSON."""
    root, groups, (name, reader) = team.root, team.groups, team.reserve()
    call(root, "POST", "/channels", {"name": "shares"})
    path, longest = "/channels/shares/messages", lambda start: start.ljust(8_000, "\x01")
    first = call(root, "POST", path, {"text": longest("a")})["id"]
    original = f"/messages/{first}"
    to_all = {"text": longest(f"@{groups[0]} "), "shares": first}
    share = lambda: call(root, "POST", path, to_all, key="share")
    posted = timed("share with a comment to everyone", share)
    assert posted["mentioned"] == PEOPLE - 1 and posted["shared"]["text"] == longest("a")

    post = lambda text: call(root, "POST", path, {"text": text, "shares": first})
    in_parallel(f"share it {SHARES} times", post, ["look"] * SHARES)
    call(reader, "PUT", "/channels/shares/follow")
    last = [post(longest(f"@{name} ")) for _ in range(200)][-1]
    timed("edit the original", lambda: call(root, "PATCH", original, {"text": longest("b")}))
    for listing in [path, "/channels/shares/unread", "/channels/shares/unread-mentions", "/mentions"]:
        items = timed(f"GET {listing}", lambda: list_items(reader, listing, most=200))
        assert len(items) == 200
        assert all(item.get("message", item)["shared"]["text"] == longest("b") for item in items)
    assert timed("retry the first share", share)["shared"]["text"] == longest("b")
    timed("delete the original", lambda: call(root, "DELETE", original))
    assert share() == {**posted, "shared": None}
    call(root, "DELETE", f"/messages/{posted['id']}")
    call(reader, "POST", "/channels/shares/read", {"through": last["id"]})
    assert call(reader, "GET", "/badges")["places"] == []


def fill_private_channel(team):
    root, groups, staying = team.root, team.groups, [team.reserve()[0] for _ in range(2)]
    call(root, "POST", "/channels", {"name": "plans", "private": True})
    text = {"text": f"@{groups[0]} ".ljust(8_000, "x")}
    post = lambda: call(root, "POST", "/channels/plans/messages", text)
    assert timed("leave everyone out", post)["left_out"] == PEOPLE - 1
    timed("add everyone", lambda: call(root, "PUT", f"/channels/plans/members/{groups[0]}"))
    assert len(timed("list the members", lambda: call(root, "GET", "/channels/plans/members?limit=200"))["items"]) == 200
    posted = timed("mention every member", post)
    assert (posted["mentioned"], posted["left_out"]) == (PEOPLE - 1, 0)
    path = f"/messages/{posted['id']}"
    timed("edit it", lambda: call(root, "PATCH", path, {"text": f"@{groups[1]}"}))
    remove = lambda name: call(root, "DELETE", f"/channels/plans/members/{name}")
    in_parallel("remove all but two", remove, [name for name in team.people if name not in staying])
    assert timed("count its mentions", lambda: call(root, "GET", path))["mentioned"] == 2
    call(root, "DELETE", path)


def build_private_backlog(root, people):
    call(root, "POST", "/channels", {"name": "pair", "private": True})
    for name in people:
        call(root, "PUT", f"/channels/pair/members/{name}")

    def post(_):
        text = {"text": f"@{people[0]} @{people[1]}"}
        first = call(root, "POST", "/channels/pair/messages", text)["id"]
        call(root, "POST", f"/channels/pair:{first}/messages", text)

    in_parallel(f"post {BACKLOG} private mentions", post, range(BACKLOG // 2))


def everything_of(token):
    lists = [call(token, "GET", path)["items"] for path in ["/mentions", "/following"]]
    return call(token, "GET", "/badges")["places"] + lists[0] + lists[1]


def remove_with_backlog(team, server):
    root, (bo_name, bo), (cy_name, cy) = team.root, team.reserve(), team.reserve()
    path = f"/channels/pair/members/{bo_name}"
    build_private_backlog(root, [bo_name, cy_name])
    call(root, "POST", "/channels", {"name": "quiet"})
    kept = call(cy, "GET", "/badges")
    assert kept["mentions"] == BACKLOG and call(bo, "GET", "/badges") == kept

    timed("remove one of the two", lambda: call(root, "DELETE", path))
    assert timed("list what they have left", lambda: everything_of(bo)) == []
    time.sleep(1.5)  # so that the sweep is under way
    timed("write during the sweep", lambda: call(root, "PUT", "/channels/quiet/follow"))
    restart(server)
    assert everything_of(bo) == [] and call(cy, "GET", "/badges") == kept
    timed("add them again", lambda: call(root, "PUT", path))
    assert everything_of(bo) == ["pair"] and call(cy, "GET", "/badges") == kept


with Server() as server:
    team = Team()
    mention_everyone(team)
    share_the_longest(team)
    fill_private_channel(team)
    edit_without_the_group(team)
    fill_channel(team)

    # These come last so that their restarts have the most data to read.
    build_backlog(team, server)
    remove_with_backlog(team, server)
