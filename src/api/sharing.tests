// Sharing a message, through all of the routes that it touches.
import server/scenarios { kill, Reply, start, TestClient }
import /src/scene {
  add_group, add_to_plans, badges_of, create_public, edit_to, listed, mark_as_read,
  remove_from_plans, say, share, sharing, Team, with_plans, with_team, written,
}

with scenarios

const friday = `{"id":1,"place":"general","author":"ann","text":"@eng ship Friday"}`

// Runs a scene in which Ann has posted in general (1), and Bo has shared that in ops (2). It's
// passed Bo's answer.
fn with_share(scene: fn(Team, Reply)) {
  with_team(team => {
    add_group(team, "eng", ["bo", "cy"])
    for name in ["general", "ops"] { create_public(team.root, name) }
    expect say(team.ann, "general", "@eng ship Friday") == 1
    scene(team, share(team.bo, "ops", "@di see this", 1))
  })
}

test "only a share's comment mentions people, and nothing happens to the original" {
  with_share((team, answer) => {
    expect answer.status() == 201 and answer.int_at("id") == 2
    expect answer.int_at("mentioned") == 1 and answer.int_at("left_out") == 0
    expect answer.json_at("shared") == friday
    original = team.bo.get("/messages/1")
    expect original.json_at("shared") == "null"
    expect original.int_at("replies") == 0 and original.int_at("mentioned") == 2
    expect badges_of(team.di) == "ops 0/1" and listed(team.di, "/following") == "ops:2"
    expect badges_of(team.cy) == "general 0/1" and badges_of(team.ann) == ""
    expect badges_of(team.root) == "general 1/0, ops 1/0"
  })
}

// Message 2's `shared` by each route that shows it, to someone who follows ops and to someone whom
// it mentions.
fn shown_everywhere(follower: TestClient, mentioned: TestClient) -> List<Text> {
  [
    follower.get("/messages/2").json_at("shared"),
    follower.get("/channels/ops/messages").json_at("items.0.shared"),
    follower.get("/channels/ops/unread").json_at("items.0.shared"),
    mentioned.get("/channels/ops/unread-mentions").json_at("items.0.message.shared"),
    mentioned.get("/mentions").json_at("items.0.message.shared"),
  ]
}

test "every route shows what a share shares, even after a kill" {
  with_share((team, _) => {
    expect shown_everywhere(team.root, team.di).all(shared => shared == friday)
    kill()
    start([])
    expect shown_everywhere(team.root, team.di).all(shared => shared == friday)
  })
}

test "an edit of the original shows at once, and changes nothing else about its share" {
  with_share((team, _) => {
    _ = mark_as_read(team.di, "ops", 2)
    expect edit_to(team.ann, 1, "@eng @root ship Monday") == 200
    shown = team.di.get("/messages/2")
    expect shown.text_at("shared.text") == "@eng @root ship Monday"
    expect shown.json_at("edited_at") == "null" and shown.int_at("mentioned") == 1
    expect badges_of(team.root) == "general 1/1, ops 1/0" and badges_of(team.di) == ""
  })
}

test "editing a share keeps what it shares, and deleting it spares the original" {
  with_share((team, _) => {
    original = team.bo.get("/messages/1").body
    edited = team.bo.patch("/messages/2", written("look"))
    expect edited.int_at("mentioned") == 0 and edited.json_at("shared") == friday
    expect team.bo.patch("/messages/2", sharing("x", 1)).status() == 400

    expect team.bo.delete("/messages/2").status() == 204
    shown = team.bo.get("/messages/2")
    expect shown.json_at("text") == "null" and shown.json_at("shared") == "null"
    expect team.bo.get("/messages/1").body == original
  })
}

test "a share outlasts its original, and shows nothing of it" {
  with_share((team, _) => {
    expect team.ann.delete("/messages/1").status() == 204
    expect team.di.get("/messages/2").text_at("text") == "@di see this"
      and badges_of(team.di) == "ops 0/1"
    expect shown_everywhere(team.root, team.di).all(shared => shared == "null")
    expect edit_to(team.bo, 2, "never mind") == 200
  })
}

test "sharing goes one level deep, and either message may be a reply" {
  with_share((team, _) => {
    reply = share(team.cy, "general:1", "me too", 2)
    expect reply.int_at("id") == 3 and reply.int_at("mentioned") == 0
    expect reply.json_at("shared") == `{"id":2,"place":"ops","author":"bo","text":"@di see this"}`

    of_reply = share(team.di, "ops", "a reply", 3)
    expect of_reply.int_at("id") == 4 and of_reply.text_at("shared.place") == "general:1"
    expect of_reply.text_at("shared.text") == "me too"
    expect listed(team.di, "/following") == "ops ops:2 ops:4"
  })
}

test "a private original is shown only to those who are in its channel now" {
  with_plans(team => {
    create_public(team.root, "ops")
    expect add_to_plans(team.ann, "bo") == 204
    answer = share(team.bo, "ops", "@di see this", say(team.ann, "plans", "@cy pay"))
    secret = `{"id":1,"place":"plans","author":"ann","text":"@cy pay"}`
    expect answer.json_at("shared") == secret and answer.int_at("left_out") == 0
    expect shown_everywhere(team.root, team.di).all(shared => shared == "null")

    for who in ["root", "di"] { expect add_to_plans(team.ann, who) == 204 }
    expect shown_everywhere(team.root, team.di).all(shared => shared == secret)

    for who in ["root", "di", "bo"] { expect remove_from_plans(team.ann, who) == 204 }
    expect shown_everywhere(team.root, team.di).all(shared => shared == "null")
    expect team.bo.patch("/messages/2", written("look")).json_at("shared") == "null"
    expect share(team.cy, "general", "and this", 2).text_at("shared.text") == "look"
    expect team.ann.get("/messages/2").json_at("shared") == secret
  })
}

test "a retry gets its first answer, but with what's shared as it is now" {
  is_edit = each(false, true)
  with_plans(team => {
    expect add_to_plans(team.ann, "bo") == 204
    original = say(team.ann, "plans", "Friday")
    (method, path, body) = if is_edit {
      ("PATCH", "/messages/{share(team.bo, "general", "x", original).int_at("id")}", written("é"))
    } else {
      ("POST", "/channels/general/messages", sharing("é", original))
    }

    retrier = team.bo.with_header("idempotency-key", "once")
    first = retrier.call(method, path, body)
    again = retrier.call(method, path, body)
    expect first.text_at("shared.text") == "Friday" and again.body == first.body
    expect again.status() == first.status() and again.header("x-already-done") == "1"
    expect retrier.call(method, path, written("other")).text_at("error") == "key_reused"

    expect edit_to(team.ann, original, "Monday") == 200 and edit_to(team.bo, 2, "later") == 200
    monday = first.body.replace("Friday", "Monday")
    expect retrier.call(method, path, body).body == monday

    nothing = first.body.replace(first.json_at("shared"), "null")
    expect remove_from_plans(team.ann, "bo") == 204
    expect retrier.call(method, path, body).body == nothing
    expect add_to_plans(team.ann, "bo") == 204
    expect retrier.call(method, path, body).body == monday

    expect team.ann.delete("/messages/{original}").status() == 204
    expect retrier.call(method, path, body).body == nothing
    expect team.bo.get("/channels/general/messages").int_at("items.size") == 1
  })
}

test "a refused share saves nothing and takes no tick" {
  with_share((team, _) => {
    expect team.ann.delete("/messages/1").status() == 204
    refused = share(team.cy, "ops", "x", 1)
    expect refused.status() == 409 and refused.text_at("error") == "deleted"
    expect share(team.cy, "nowhere", "x", 1).status() == 404

    // Tick 3 was the deletion, and 4 would be the share's own id.
    for id in [99, 3, 4, 0, -1] { expect share(team.cy, "ops", "x", id).status() == 404 }
    for id in [`"2"`, "null", "2.5", "true", "[2]"] {
      expect team.cy.post("/channels/ops/messages", `{"text":"x","shares":` + id + "}").status()
        == 400
    }

    expect team.cy.post("/channels/ops/messages", `{"shares":2}`).status() == 400
    expect team.cy.get("/badges").int_at("as_of") == 3
    expect listed(team.cy, "/following") == ""
  })
}

test "an outsider can't share a private message, or tell that it exists or was deleted" {
  with_plans(team => {
    (kept, deleted) = (say(team.ann, "plans", "one"), say(team.ann, "plans", "two"))
    expect team.ann.delete("/messages/{deleted}").status() == 204
    missing = share(team.root, "general", "x", 99)
    for id in [kept, deleted] {
      hidden = share(team.root, "general", "x", id)
      expect hidden.status() == 404 and hidden.body == missing.body
    }
  })
}
