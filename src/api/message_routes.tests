import server/scenarios { TestClient }
import /src/scene { badges_of, edit_to, followers, mark_as_read, named, say, with_general, written }

with scenarios

test "a channel lists its messages newest first, and leaves replies in their thread" {
  with_general(team => {
    first = say(team.ann, "general", "lunch?")
    reply = say(team.bo, "general:{first}", "yes")
    _ = say(team.bo, "general", "hello")

    history = team.cy.get("/channels/general/messages")
    expect history.int_at("items.size") == 2 and history.text_at("items.0.text") == "hello"
    expect history.text_at("items.1.author") == "ann" and history.int_at("items.1.replies") == 1
    expect history.text_at("items.1.place") == "general"

    shown = team.cy.get("/messages/{reply}")
    expect shown.text_at("place") == "general:{first}"
    expect team.cy.get("/channels/general:{first}/messages").json_at("items") == "[{shown.body}]"
  })
}

test "a page has 50 messages, unless 1 to 200 are asked for" {
  with_general(team => {
    for i in 1..=51 { expect say(team.ann, "general", "hi") == i }
    path = "/channels/general/messages"
    newest = team.ann.get(path)
    expect newest.int_at("items.size") == 50
    expect newest.int_at("items.0.id") == 51 and newest.int_at("items.49.id") == 2

    oldest = team.ann.get("{path}?from={newest.text_at("next")}")
    expect oldest.int_at("items.size") == 1 and oldest.int_at("items.0.id") == 1
    expect oldest.json_at("next") == "null"

    expect team.ann.get("{path}?limit=200").int_at("items.size") == 51
    for limit in ["0", "201", "ten"] { expect team.ann.get("{path}?limit={limit}").status() == 400 }
  })
}

test "a message needs some text, and a place that exists" {
  with_general(team => {
    root = say(team.ann, "general", "a".repeat(8_000))
    reply = say(team.ann, "general:{root}", "b")
    expect team.ann.post("/channels", named("other")).status() == 201
    for place in [
      "nowhere",
      "other:{root}",
      "general:",
      "general:{reply}",
      "general:0",
      "general:99",
    ] {
      expect team.ann.post("/channels/{place}/messages", written("a")).status() == 404
    }

    for text in ["", " \n", "a".repeat(8_001)] {
      expect team.ann.post("/channels/general/messages", written(text)).status() == 400
    }
  })
}

test "a post that looks blank, has too many bytes or shares an odd number takes no tick" {
  with_general(team => {
    for body in [
      written("\u{200b}"),
      written("\u{3000}"),
      written("é".repeat(4_001)),
      `{"text":"x","shares":1e0}`,
      `{"text":"x","shares":9223372036854775808}`,
    ] {
      expect team.ann.post("/channels/general/messages", body).status() == 400
    }

    posted = team.ann.post("/channels/general/messages", written("é".repeat(4_000)))
    expect posted.status() == 201 and posted.int_at("id") == 1
  })
}

test "only its author can edit or delete a message" {
  with_general(team => {
    id = say(team.ann, "general", "one")
    expect edit_to(team.root, id, "two") == 403
      and team.root.delete("/messages/{id}").status() == 403
    expect edit_to(team.ann, id, "two") == 200 and edit_to(team.ann, 99, "two") == 404
    shown = team.bo.get("/messages/{id}")
    expect shown.text_at("text") == "two" and shown.json_at("edited_at") != "null"

    for _ in 0..2 { expect team.ann.delete("/messages/{id}").status() == 204 }
    expect team.bo.get("/channels/general/messages").json_at("items.0.text") == "null"
    expect edit_to(team.ann, id, "three") == 409
  })
}

test "an edit moves the mention, and the thread, to whoever is addressed now" {
  with_general(team => {
    id = say(team.ann, "general", "@bo look")
    _ = say(team.ann, "general:{id}", "here")
    expect edit_to(team.ann, id, "@cy look, not `@bo`") == 200
    expect badges_of(team.bo) == "" and badges_of(team.cy) == "general 0/1"
    expect followers(team, "general:{id}") == "ann cy"
  })
}

test "an edit alerts only those whom it adds, even if they've read the message" {
  with_general(team => {
    id = say(team.ann, "general", "@bo look")
    _ = mark_as_read(team.bo, "general", id)
    expect edit_to(team.ann, id, "@bo @cy look") == 200
    _ = mark_as_read(team.cy, "general", id)  // Cy's screen still had the first text.
    expect badges_of(team.bo) == "" and badges_of(team.cy) == "general 0/1"

    _ = mark_as_read(team.cy, "general", team.cy.get("/mentions").int_at("items.0.tick"))
    expect badges_of(team.cy) == ""
  })
}

test "a deleted message leaves every badge, and its thread goes on" {
  with_general(team => {
    _ = team.bo.put("/channels/general/follow", "")
    id = say(team.ann, "general", "@bo @root look")
    _ = team.bo.put("/channels/general:{id}/follow", "")
    reply = say(team.cy, "general:{id}", "@bo yes")
    expect badges_of(team.bo) == "general 1/1, general:1 1/1"

    _ = team.ann.delete("/messages/{id}")
    expect badges_of(team.bo) == "general:1 1/1" and badges_of(team.root) == ""
    expect followers(team, "general:{id}") == "bo cy"

    _ = team.cy.delete("/messages/{reply}")
    expect badges_of(team.bo) == "" and team.bo.get("/mentions").json_at("items") == "[]"
    expect team.bo.get("/messages/{id}").int_at("replies") == 0
  })
}
