import server/scenarios
import /src/scene { add_group, add_to_plans, badges_of, listed, say, with_plans, written }

with scenarios

test "a message in a private channel mentions only its members" {
  with_plans((team, di) => {
    expect add_to_plans(team.ann, "bo") == 204
    posted = team.ann.post("/channels/plans/messages", written("@eng @cy @di hi"))
    expect posted.int_at("id") == 1 and posted.int_at("mentioned") == 1
    expect badges_of(team.bo) == "plans 1/1" and listed(team.bo, "/following") == "plans plans:1"
    expect team.bo.get("/mentions").json_at("items.0.reason.via") == `["eng"]`
    for outsider in [team.cy, di] {
      expect badges_of(outsider) == "" and listed(outsider, "/following") == ""
      expect outsider.get("/mentions").json_at("items") == "[]"
    }

    in_public = team.ann.post("/channels/general/messages", written("@eng @cy @di hi"))
    expect in_public.int_at("mentioned") == 3
  })
}

test "a new member reads the history, and is alerted only by a name that an edit adds" {
  with_plans((team, _) => {
    posted = team.ann.post("/channels/plans/messages", written("@eng hi"))
    expect posted.int_at("mentioned") == 0
    expect add_to_plans(team.ann, "eng") == 204
    expect listed(team.ann, "/channels/plans/members") == "ann bo cy"
    expect team.bo.get("/messages/1").text_at("text") == "@eng hi"
    expect listed(team.bo, "/following") == "plans" and badges_of(team.bo) == ""

    retouched = team.ann.patch("/messages/1", written("@eng hello"))
    expect retouched.int_at("mentioned") == 0
    expect team.ann.patch("/messages/1", written("@eng @web hello")).int_at("mentioned") == 1
    mentions = team.cy.get("/mentions")
    expect mentions.int_at("items.0.tick") == 3
    expect mentions.json_at("items.0.reason.via") == `["web"]`

    expect team.root.delete("/groups/eng/members/bo").status() == 204
    expect team.root.put("/groups/eng/members/di", "").status() == 204
    expect listed(team.ann, "/channels/plans/members") == "ann bo cy"
  })
}

test "adding a member again changes nothing, even if they've stopped following" {
  with_plans((team, _) => {
    expect add_to_plans(team.ann, "eng") == 204
    _ = say(team.ann, "plans", "one")
    expect team.bo.delete("/channels/plans/follow").status() == 204
    for who in ["bo", "eng"] { expect add_to_plans(team.ann, who) == 204 }
    _ = say(team.ann, "plans", "@bo hi")
    expect badges_of(team.bo) == "plans 0/1" and badges_of(team.cy) == "plans 2/0"
  })
}

test "an unknown name can't be added, and an empty group adds nobody" {
  with_plans((team, _) => {
    add_group(team, "empty", [])
    expect add_to_plans(team.ann, "zed") == 404 and add_to_plans(team.ann, "empty") == 204
    expect listed(team.ann, "/channels/plans/members") == "ann"
  })
}

test "a public channel has no members" {
  who = each("bo", "zed")
  with_plans((team, _) => {
    path = "/channels/general/members"
    for reply in [team.root.get(path), team.root.put("{path}/{who}", "")] {
      expect reply.status() == 409 and reply.text_at("error") == "public"
    }
  })
}
