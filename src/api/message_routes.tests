import server/scenarios
import /src/scene { named, say, with_team, written }

with scenarios

test "a channel lists its messages newest first, and leaves replies in their thread" {
  with_team(team => {
    first = say(team.ann, "general", "lunch?")
    reply = say(team.bo, "general:{first}", "yes")
    _ = say(team.bo, "general", "hello")

    history = team.cy.get("/channels/general/messages")
    expect history.int_at("items.size") == 2 and history.text_at("items.0.text") == "hello"
    expect history.text_at("items.1.author") == "ann" and history.int_at("items.1.replies") == 1
    expect history.text_at("items.1.place") == "general"

    shown = team.cy.get("/messages/{reply}")
    expect shown.text_at("place") == "general:{first}"
    expect team.cy.get("/channels/general:{first}/messages").json_at("items") == "[{shown.body}]"
  })
}

test "a message needs some text, and a place that exists" {
  with_team(team => {
    root = say(team.ann, "general", "a".repeat(8_000))
    reply = say(team.ann, "general:{root}", "b")
    expect team.ann.post("/channels", named("other")).status() == 201
    for place in [
      "nowhere",
      "other:{root}",
      "general:",
      "general:{reply}",
      "general:0",
      "general:99",
    ] {
      expect team.ann.post("/channels/{place}/messages", written("a")).status() == 404
    }

    for text in ["", " \n", "a".repeat(8_001)] {
      expect team.ann.post("/channels/general/messages", written(text)).status() == 400
    }
  })
}

test "channels have names of their own" {
  with_team(team => {
    expect team.bo.post("/channels", named("general")).status() == 409
    expect team.bo.post("/channels", named("ann")).status() == 201
    expect team.ann.get("/channels").json_at("items") == `["ann","general"]`
  })
}
