import server/scenarios { kill, start, stored_rows, wait }
import /src/scene {
  add_group, add_to_plans, badges_of, create_private, edit_to, expect_hidden, listed,
  remove_from_plans, say, signed_up, Team, with_plans, written,
}

with scenarios

test "a message in a private channel mentions only its members" {
  with_plans(team => {
    expect add_to_plans(team.ann, "bo") == 204
    posted = team.ann.post("/channels/plans/messages", written("@eng @cy @di hi"))
    expect posted.int_at("id") == 1 and posted.int_at("mentioned") == 1
    expect posted.int_at("left_out") == 2
    expect badges_of(team.bo) == "plans 1/1" and listed(team.bo, "/following") == "plans plans:1"
    expect team.bo.get("/mentions").json_at("items.0.reason.via") == `["eng"]`
    for outsider in [team.cy, team.di] {
      expect badges_of(outsider) == "" and listed(outsider, "/following") == ""
      expect outsider.get("/mentions").json_at("items") == "[]"
    }

    in_public = team.ann.post("/channels/general/messages", written("@eng @cy @di hi"))
    expect in_public.int_at("mentioned") == 3 and in_public.int_at("left_out") == 0
  })
}

test "a new member reads the history, and is alerted only by a name that an edit adds" {
  with_plans(team => {
    posted = team.ann.post("/channels/plans/messages", written("@eng hi"))
    expect posted.int_at("mentioned") == 0 and posted.int_at("left_out") == 2
    expect add_to_plans(team.ann, "eng") == 204
    expect listed(team.ann, "/channels/plans/members") == "ann bo cy"
    expect team.bo.get("/messages/1").text_at("text") == "@eng hi"
    expect listed(team.bo, "/following") == "plans" and badges_of(team.bo) == ""

    retouched = team.ann.patch("/messages/1", written("@eng hello"))
    expect retouched.int_at("mentioned") == 0 and retouched.int_at("left_out") == 0
    expect team.ann.patch("/messages/1", written("@eng @web hello")).int_at("mentioned") == 1
    mentions = team.cy.get("/mentions")
    expect mentions.int_at("items.0.tick") == 3
    expect mentions.json_at("items.0.reason.via") == `["web"]`

    expect team.root.delete("/groups/eng/members/bo").status() == 204
    expect team.root.put("/groups/eng/members/di", "").status() == 204
    expect listed(team.ann, "/channels/plans/members") == "ann bo cy"
  })
}

test "left_out counts all of an edit's names, and is all that its answer adds to the message" {
  with_plans(team => {
    id = say(team.ann, "plans", "@eng")
    edited = team.ann.patch("/messages/{id}", written("@eng @web @zed @ann `@di`\n> @root"))
    shown = team.ann.get("/messages/{id}").body
    expect edited.body == shown.trim_suffix("}") + `,"left_out":2}`
  })
}

test "adding a member again changes nothing, even if they've stopped following" {
  with_plans(team => {
    expect add_to_plans(team.ann, "eng") == 204
    _ = say(team.ann, "plans", "one")
    expect team.bo.delete("/channels/plans/follow").status() == 204
    for who in ["bo", "eng"] { expect add_to_plans(team.ann, who) == 204 }
    _ = say(team.ann, "plans", "@bo hi")
    expect badges_of(team.bo) == "plans 0/1" and badges_of(team.cy) == "plans 2/0"
  })
}

test "an unknown name can't be added, and an empty group adds nobody" {
  with_plans(team => {
    add_group(team, "empty", [])
    expect add_to_plans(team.ann, "zed") == 404 and add_to_plans(team.ann, "empty") == 204
    expect listed(team.ann, "/channels/plans/members") == "ann"
  })
}

test "a public channel has no members" {
  who = each("bo", "zed")
  with_plans(team => {
    path = "/channels/general/members"
    root = team.root
    for reply in [root.get(path), root.put("{path}/{who}", ""), root.delete("{path}/{who}")] {
      expect reply.status() == 409 and reply.text_at("error") == "public"
    }
  })
}

test "a thread has no members of its own" {
  with_plans(team => {
    path = "/channels/plans:{say(team.ann, "plans", "hi")}/members"
    expect team.ann.get(path).status() == 404 and team.ann.put("{path}/bo", "").status() == 404
    expect listed(team.ann, "/channels/plans/members") == "ann"
  })
}

fn expect_bo_is_out(team: Team) {
  expect badges_of(team.bo) == "general 0/1" and team.bo.get("/badges").int_at("as_of") == 4
  expect listed(team.bo, "/following") == "general:4"
  mentions = team.bo.get("/mentions")
  expect mentions.int_at("items.size") == 1 and mentions.int_at("items.0.message.id") == 4
  expect_hidden(team.bo, "plans", 3)
  expect team.ann.get("/messages/1").int_at("mentioned") == 0
  expect team.ann.get("/messages/1/mentions").json_at("items") == "[]"
  expect team.ann.get("/messages/2").int_at("mentioned") == 1
  expect listed(team.ann, "/channels/plans:1/followers") == "ann cy"
  expect badges_of(team.cy) == "plans 2/0, plans:1 1/1"
}

test "someone who is removed loses all that they had there, and comes back as a new member" {
  pause = each(0s, 1m)  // The sweep hasn't begun, or it's over.
  with_plans(team => {
    for who in ["bo", "cy"] { expect add_to_plans(team.ann, who) == 204 }
    _ = say(team.ann, "plans", "@bo hi")
    _ = say(team.ann, "plans:1", "@eng more")
    _ = say(team.bo, "plans", "mine")
    _ = say(team.root, "general", "@bo hello")
    expect badges_of(team.bo) == "general 0/1, plans 1/1, plans:1 1/1"
    expect badges_of(team.cy) == "plans 2/0, plans:1 1/1"

    expect remove_from_plans(team.cy, "bo") == 204
    expect_bo_is_out(team)
    kill()
    start([])
    wait(pause)
    expect stored_rows("mentions").size == if pause == 0s { 4 } else { 2 }
    expect_bo_is_out(team)

    expect add_to_plans(team.ann, "bo") == 204
    expect badges_of(team.bo) == "general 0/1"
    expect listed(team.bo, "/following") == "general:4 plans"
    expect team.ann.patch("/messages/1", written("@bo hi!")).int_at("mentioned") == 0
    _ = say(team.ann, "plans:1", "soon")
    _ = say(team.ann, "plans", "news")
    expect badges_of(team.bo) == "general 0/1, plans 1/0"
    expect edit_to(team.bo, 3, "still mine") == 200
      and team.bo.delete("/messages/3").status() == 204
  })
}

test "anyone may leave but the last member, and their messages go on mentioning others" {
  with_plans(team => {
    expect add_to_plans(team.ann, "bo") == 204
    expect team.bo.delete("/channels/plans/follow").status() == 204
    expect add_to_plans(team.ann, "bo") == 204
    id = say(team.ann, "plans", "@bo hi")
    expect badges_of(team.bo) == "plans 0/1"

    expect remove_from_plans(team.ann, "di") == 204
    for who in ["eng", "zed"] { expect remove_from_plans(team.ann, who) == 404 }
    expect remove_from_plans(team.ann, "ann") == 204
    expect_hidden(team.ann, "plans", id)
    expect badges_of(team.bo) == "plans 0/1"

    refused = team.bo.delete("/channels/plans/members/bo")
    expect refused.status() == 409 and refused.text_at("error") == "last_member"
    expect badges_of(team.bo) == "plans 0/1" and remove_from_plans(team.bo, "ann") == 204
  })
}

test "a removal spares channels and people whose names begin the same way" {
  with_plans(team => {
    bob = signed_up("bob")
    for name in ["plan", "plans-2"] { create_private(team.ann, name) }
    for name in ["plan", "plans", "plans-2"] {
      for who in ["bo", "bob"] { _ = team.ann.put("/channels/{name}/members/{who}", "") }
      _ = say(team.ann, name, "@bo @bob")
    }

    expect remove_from_plans(team.ann, "bo") == 204
    wait(1m)  // for the sweep
    expect badges_of(team.bo) == "plan 1/1, plans-2 1/1"
    expect listed(team.bo, "/following") == "plan plan:1 plans-2 plans-2:3"
    expect badges_of(bob) == "plan 1/1, plans 1/1, plans-2 1/1"
  })
}

test "a retry gets an outsider nothing, and isn't done again once they're back" {
  (method, path, body) = each(
    ("POST", "/channels/plans/messages", `{"text":"again"}`),
    ("POST", "/channels/plans:1/read", `{"through":1}`),
    ("PUT", "/channels/plans/follow", ""),
    ("DELETE", "/channels/plans/follow", ""),
    ("PUT", "/channels/plans/members/cy", ""),
    ("DELETE", "/channels/plans/members/bo", ""),
    ("PATCH", "/messages/1", `{"text":"again"}`),
    ("DELETE", "/messages/1", ""),
  )

  with_plans(team => {
    _ = add_to_plans(team.ann, "bo")
    _ = say(team.bo, "plans", "mine")
    retrier = team.bo.with_header("idempotency-key", "once")
    first = retrier.call(method, path, body)
    expect first.status() < 300 and remove_from_plans(team.ann, "bo") == 204
    ticks = team.ann.get("/badges").int_at("as_of")

    hidden = retrier.call(method, path, body)
    missing = retrier.call(method, path.replace("plans", "nope").replace("/1", "/99"), body)
    expect hidden.status() == 404 and missing.status() == 404 and hidden.body == missing.body

    _ = add_to_plans(team.ann, "bo")
    expect retrier.call(method, path, body).body == first.body
    expect team.bo.get("/channels/plans").status() == 200
    expect team.ann.get("/badges").int_at("as_of") == ticks
  })
}
