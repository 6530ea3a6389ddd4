// Sharing a message, through all of the routes that it touches.
import server/scenarios { Reply, TestClient }
import /src/scene {
  add_group, badges_of, listed, named, say, share, signed_in, signed_up, Team, with_plans,
  with_server,
}

with scenarios

// Runs a scene in which Ann has posted in general (1), and Bo has shared that in ops (2). It's
// passed Di, and Bo's answer.
fn with_share(scene: fn(Team, TestClient, Reply)) {
  with_server(() => {
    team = Team {
      root: signed_in("root"),
      ann: signed_up("ann"),
      bo: signed_up("bo"),
      cy: signed_up("cy"),
    }

    di = signed_up("di")
    add_group(team, "eng", ["bo", "cy"])
    for name in ["general", "ops"] {
      expect team.root.post("/channels", named(name)).status() == 201
    }

    expect say(team.ann, "general", "@eng ship Friday") == 1
    scene(team, di, share(team.bo, "ops", "@di see this", 1))
  })
}

test "only a share's comment mentions people, and nothing happens to the original" {
  with_share((team, di, answer) => {
    expect answer.status() == 201 and answer.int_at("id") == 2
    expect answer.int_at("mentioned") == 1 and answer.int_at("left_out") == 0
    original = team.bo.get("/messages/1")
    expect original.int_at("replies") == 0 and original.int_at("mentioned") == 2
    expect badges_of(di) == "ops 0/1" and listed(di, "/following") == "ops:2"
    expect badges_of(team.cy) == "general 0/1" and badges_of(team.ann) == ""
    expect badges_of(team.root) == "general 1/0, ops 1/0"
  })
}

test "a refused share saves nothing and takes no tick" {
  with_share((team, _, _) => {
    expect team.ann.delete("/messages/1").status() == 204
    refused = share(team.cy, "ops", "x", 1)
    expect refused.status() == 409 and refused.text_at("error") == "deleted"
    expect share(team.cy, "nowhere", "x", 1).status() == 404

    // Tick 3 was the deletion, and 4 would be the share's own id.
    for id in [99, 3, 4, 0, -1] { expect share(team.cy, "ops", "x", id).status() == 404 }
    for id in [`"2"`, "null", "2.5", "true", "[2]"] {
      expect team.cy.post("/channels/ops/messages", `{"text":"x","shares":` + id + "}").status()
        == 400
    }

    expect team.cy.post("/channels/ops/messages", `{"shares":2}`).status() == 400
    expect team.cy.get("/badges").int_at("as_of") == 3
    expect listed(team.cy, "/following") == ""
  })
}

test "an outsider can't share a private message, or tell that it exists or was deleted" {
  with_plans((team, _) => {
    (kept, deleted) = (say(team.ann, "plans", "one"), say(team.ann, "plans", "two"))
    expect team.ann.delete("/messages/{deleted}").status() == 204
    missing = share(team.root, "general", "x", 99)
    for id in [kept, deleted] {
      hidden = share(team.root, "general", "x", id)
      expect hidden.status() == 404 and hidden.body == missing.body
    }
  })
}
