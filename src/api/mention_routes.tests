import server/scenarios
import /src/scene { add_group, say, Team, with_team }

with scenarios

// Whom a message mentions and why, as in "ann bo<eng<web".
fn addressees(team: Team, id: Int) -> Text {
  page = json.decode<Page<Addressee>>(team.root.get("/messages/{id}/mentions").body)
  page.items.map(each_one => ([each_one.name] + each_one.reason.via).join("<")).join(" ")
}

test "someone who is reached in several ways is mentioned once, by the shortest" {
  with_team(team => {
    add_group(team, "web", ["bo", "cy"])
    add_group(team, "ops", ["cy"])
    add_group(team, "eng", ["web", "ops", "ann"])

    expect addressees(team, say(team.root, "general", "@eng")) == "ann<eng bo<eng<web cy<eng<ops"
    expect addressees(team, say(team.root, "general", "@eng @web @Bo")) == "ann<eng bo cy<web"

    mine = team.bo.get("/mentions")
    expect mine.int_at("items.size") == 2
    expect mine.text_at("items.0.message.text") == "@eng @web @Bo"
    expect mine.json_at("items.0.reason") == `{"kind":"direct","via":[]}`
    expect mine.json_at("items.1.reason") == `{"kind":"group","via":["eng","web"]}`
    expect mine.int_at("items.1.message.mentioned") == 3
  })
}

test "quoted names, code, strangers and the author aren't mentioned" {
  with_team(team => {
    add_group(team, "all", ["ann", "bo"])
    expect addressees(team, say(team.ann, "general", "> @bo\n`@all` @nobody @ann @cy")) == "cy"
    expect addressees(team, say(team.ann, "general", "@all")) == "bo<all"
    expect team.ann.get("/messages/99/mentions").status() == 404
  })
}

test "a change to a group leaves earlier mentions as they were" {
  with_team(team => {
    add_group(team, "eng", ["bo"])
    id = say(team.ann, "general", "@eng")
    expect team.root.put("/groups/eng/members/cy", "").status() == 204
    expect team.root.delete("/groups/eng").status() == 204
    expect addressees(team, id) == "bo<eng"
  })
}
