import server/scenarios
import /src/scene {
  badges_of, create_private, edit_to, expect_hidden, listed, named, say, with_general, with_plans,
}

with scenarios

test "channels have names of their own" {
  with_general(team => {
    expect team.bo.post("/channels", named("general")).status() == 409
    expect team.bo.post("/channels", named("ann")).status() == 201
    expect team.ann.get("/channels").json_at("items") == `["ann","general"]`
  })
}

test "a channel is public unless it's created as private" {
  with_plans(team => {
    expect team.ann.get("/channels/plans").body == `{"name":"plans","private":true}`
    expect team.ann.get("/channels/general").body == `{"name":"general","private":false}`
    for body in [named("a"), `{"name":"b","private":false}`, `{"name":"c","private":true}`] {
      expect team.ann.post("/channels", body).body == body
    }

    for value in [`"yes"`, `"true"`, "1", "null"] {
      expect team.ann.post("/channels", `{"name":"d","private":` + value + "}").status() == 400
    }

    expect listed(team.bo, "/channels") == "a b general"
  })
}

test "for an outsider, even the owner, a private channel doesn't exist" {
  with_plans(team => {
    id = say(team.ann, "plans", "hi")
    before = team.ann.get("/channels/plans/messages").body
    expect_hidden(team.root, "plans", id)
    expect team.ann.get("/channels/plans/messages").body == before
    expect listed(team.ann, "/channels/plans/followers") == "ann"
    expect listed(team.ann, "/channels/plans/members") == "ann"
    expect listed(team.root, "/following") == "general"
    expect team.root.get("/badges").int_at("as_of") == id

    expect team.root.get("/channels?limit=1").body == `{"items":["general"],"next":null}`
    expect listed(team.ann, "/channels") == "general plans"
    taken = team.root.post("/channels", named("plans"))
    expect taken.status() == 409 and taken.text_at("error") == "taken"
  })
}

test "an outsider's pages and cursors are as they were before there were private channels" {
  with_plans(team => {
    expect team.root.post("/channels", named("zoo")).status() == 201
    first = team.bo.get("/channels?limit=1")
    for name in ["a", "h", "zz"] { create_private(team.ann, name) }
    expect team.bo.get("/channels?limit=1").body == first.body
    expect team.bo.get("/channels?limit=1&from={first.text_at("next")}").body
      == `{"items":["zoo"],"next":null}`
  })
}

test "neither a post, a reply nor an edit mentions an outsider" {
  with_plans(team => {
    id = say(team.ann, "plans", "@eng @di")
    _ = say(team.ann, "plans:{id}", "@eng @di")
    expect edit_to(team.ann, id, "@web @bo") == 200
    for outsider in [team.bo, team.cy, team.di] {
      expect badges_of(outsider) == "" and listed(outsider, "/following") == ""
      expect outsider.get("/mentions").json_at("items") == "[]"
    }
  })
}
