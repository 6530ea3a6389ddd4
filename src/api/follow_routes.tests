import server/scenarios
import /src/scene { add_group, followers, say, with_general }

with scenarios

test "a channel is followed by its creator, its writers and whoever chooses to" {
  with_general(team => {
    expect followers(team, "general") == "ann"
    id = say(team.bo, "general", "hello @root")
    _ = say(team.root, "general:{id}", "a reply doesn't follow the channel")
    expect team.cy.put("/channels/general/follow", "").status() == 204
    expect team.ann.delete("/channels/general/follow").status() == 204
    expect followers(team, "general") == "bo cy"
    expect team.bo.get("/following").json_at("items") == `["general","general:1"]`
    expect team.cy.put("/channels/nowhere/follow", "").status() == 404
  })
}

test "a thread is followed by those who write or are mentioned in it" {
  with_general(team => {
    add_group(team, "admins", ["root"])
    thread = "general:{say(team.ann, "general", "@bo look\n> @cy")}"
    expect followers(team, thread) == "ann bo"
    _ = say(team.cy, thread, "ask @admins")
    expect followers(team, thread) == "ann bo cy root"
  })
}

test "someone who leaves a thread stays out until they're mentioned again" {
  with_general(team => {
    thread = "general:{say(team.ann, "general", "@bo look")}"
    expect team.bo.delete("/channels/{thread}/follow").status() == 204
    _ = say(team.ann, thread, "more")
    expect followers(team, thread) == "ann"
    _ = say(team.ann, thread, "@bo again")
    expect followers(team, thread) == "ann bo"
  })
}
