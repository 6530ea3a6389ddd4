import server/scenarios { TestClient }
import /src/scene {
  add_group, badges_of, edit_to, followers, mark_as_read, say, signed_up, Team, with_general,
}

with scenarios

// Whom a message mentions and why, as in "ann bo<eng<web".
fn addressees(team: Team, id: Int) -> Text {
  page = json.decode<Page<Addressee>>(team.root.get("/messages/{id}/mentions").body)
  page.items.map(each_one => ([each_one.name] + each_one.reason.via).join("<")).join(" ")
}

test "someone who is reached in several ways is mentioned once, by the shortest" {
  with_general(team => {
    add_group(team, "web", ["bo", "cy"])
    add_group(team, "ops", ["cy"])
    add_group(team, "eng", ["web", "ops", "ann"])

    expect addressees(team, say(team.root, "general", "@eng")) == "ann<eng bo<eng<web cy<eng<ops"
    expect addressees(team, say(team.root, "general", "@eng @web @Bo")) == "ann<eng bo cy<web"

    mine = team.bo.get("/mentions")
    expect mine.int_at("items.size") == 2
    expect mine.text_at("items.0.message.text") == "@eng @web @Bo"
    expect mine.json_at("items.0.reason") == `{"kind":"direct","via":[]}`
    expect mine.json_at("items.1.reason") == `{"kind":"group","via":["eng","web"]}`
    expect mine.int_at("items.1.message.mentioned") == 3
  })
}

test "quoted names, code, strangers and the author aren't mentioned" {
  with_general(team => {
    add_group(team, "all", ["ann", "bo"])
    expect addressees(team, say(team.ann, "general", "> @bo\n`@all` @nobody @ann @cy")) == "cy"
    expect addressees(team, say(team.ann, "general", "@all")) == "bo<all"
    expect team.ann.get("/messages/99/mentions").status() == 404
  })
}

test "texts at the limits of the markup mention just Bo, or nobody" {
  with_general(team => {
    for text in [
      "example.com/@bo",
      "~~~\n@bo\n~~~",
      "x\n\n    @bo",
      "it`s `@bo` ok",
      "[doc](https://x.com/A_(b)), @bo",
    ] {
      expect addressees(team, say(team.ann, "general", text)) == "bo"
    }

    for text in [
      "[doc](https://x.com/A_(b)),@bo",
      "\\`@bo\\`",
      "cc:@bo.Thanks",
      "@bo--thanks",
      ">5 errors, @bo look",
      "@boさん",
    ] {
      expect addressees(team, say(team.ann, "general", text)) == ""
    }
  })
}

test "a pasted quotation alerts nobody, and an edit to a mention after a link does" {
  with_general(team => {
    id = say(team.ann, "general", "\u{a0}> @cy")
    expect badges_of(team.cy) == ""
    expect edit_to(team.ann, id, "[doc](https://x.com/a),@cy") == 200
    expect badges_of(team.cy) == "general 0/1"
    expect edit_to(team.ann, id, "\u{a0}> @cy") == 200 and badges_of(team.cy) == ""
  })
}

test "a change to a group leaves earlier mentions as they were" {
  with_general(team => {
    add_group(team, "eng", ["bo"])
    id = say(team.ann, "general", "@eng")
    expect team.root.put("/groups/eng/members/cy", "").status() == 204
    expect team.root.delete("/groups/eng").status() == 204
    expect addressees(team, id) == "bo<eng"
  })
}

// The tick of the only mention of this person.
fn mention_tick(client: TestClient) -> Int {
  mine = client.get("/mentions")
  expect mine.int_at("items.size") == 1
  mine.int_at("items.0.tick")
}

fn replace_bo_with_cy(team: Team) {
  expect team.root.delete("/groups/eng/members/bo").status() == 204
  expect team.root.put("/groups/eng/members/cy", "").status() == 204
}

test "mending a typo moves no badge, though the group has changed or gone" {
  with_general(team => {
    add_group(team, "eng", ["bo"])
    id = say(team.ann, "general", "@eng shp it")
    _ = say(team.ann, "general:{id}", "soon")
    replace_bo_with_cy(team)
    for round, text in ["ship it, @ENG", "@eng ship it!"] {
      if round == 1 { expect team.root.delete("/groups/eng").status() == 204 }
      expect edit_to(team.ann, id, text) == 200
      expect addressees(team, id) == "bo<eng" and mention_tick(team.bo) == 1
      expect badges_of(team.bo) == "general 0/1, general:1 1/0"
      expect badges_of(team.cy) == "" and team.cy.get("/following").json_at("items") == "[]"
    }
  })
}

test "only an added name alerts anyone, but any name may give the reason" {
  with_general(team => {
    add_group(team, "eng", ["bo"])
    id = say(team.ann, "general", "@eng hi")
    for name in ["cy", "di"] {
      expect team.root.put("/groups/eng/members/{name}", "").status() == 204
    }

    add_group(team, "ops", ["di"])
    expect edit_to(team.ann, id, "@eng @ops hi") == 200
    expect addressees(team, id) == "bo<eng di<eng"
    expect mention_tick(team.bo) == 1 and mention_tick(team.di) == 2
  })
}

test "dropping a name takes the mention from those whom no other name reaches" {
  with_general(team => {
    add_group(team, "eng", ["bo", "cy"])
    add_group(team, "ops", ["bo"])
    id = say(team.ann, "general", "@eng @ops hi")
    _ = mark_as_read(team.bo, "general", id)
    expect edit_to(team.ann, id, "@ops hi\n> @eng") == 200
    expect addressees(team, id) == "bo<ops" and mention_tick(team.bo) == 1
    expect team.bo.get("/mentions").json_at("items.0.is_read") == "true"
    expect badges_of(team.cy) == "" and followers(team, "general:{id}") == "ann bo"
  })
}

test "a name that's dropped and put back reaches the group as it is today" {
  with_general(team => {
    add_group(team, "eng", ["bo"])
    id = say(team.ann, "general", "@eng hi")
    replace_bo_with_cy(team)
    expect edit_to(team.ann, id, "hi") == 200 and addressees(team, id) == ""
    expect edit_to(team.ann, id, "@eng hi") == 200 and addressees(team, id) == "cy<eng"
    expect mention_tick(team.cy) == 3 and badges_of(team.cy) == "general 0/1"
  })
}

test "someone who has left a group loses their mention once they've been named and dropped" {
  with_general(team => {
    add_group(team, "eng", ["cy"])
    id = say(team.ann, "general", "@eng ship")
    expect team.root.delete("/groups/eng/members/cy").status() == 204
    expect edit_to(team.ann, id, "@eng @cy ship") == 200 and mention_tick(team.cy) == id
    expect team.cy.get("/mentions").text_at("items.0.reason.kind") == "direct"

    expect edit_to(team.ann, id, "@eng ship") == 200
    expect team.cy.get("/mentions").json_at("items") == "[]"
    expect badges_of(team.cy) == "" and team.cy.get("/following").json_at("items") == "[]"
  })
}

test "an edit doesn't alert someone who took a name after it was written" {
  with_general(team => {
    id = say(team.ann, "general", "@ed hi")
    _ = signed_up("ed")
    expect edit_to(team.ann, id, "@ed hello") == 200 and addressees(team, id) == ""
  })
}
