// Helpers for the tests that run the real server on a simulated network, disk and clock.
import json
import server/scenarios { Reply, TestClient, anonymous, as_user }
import ./main

// The server's owner is "root".
pub fn with_server(scene: fn()) {
  settings = ["ADMIN_NAME=root", "ADMIN_PASSWORD=the password of root"]
  scenarios.run(main.main, settings: settings, scene)
}

pub fn first_password(name: Str) -> Text { "the password of {name}" }

pub fn credentials(name: Str) -> Text { credentials_with(name, first_password(name)) }

pub fn credentials_with(name: Str, password: Str) -> Text {
  json.object().put("name", name).put("password", password).finish()
}

pub fn log_in_with(name: Str, password: Str) -> Reply {
  anonymous().post("/login", credentials_with(name, password))
}

pub fn change_password(client: TestClient, from: Str, to: Str) -> Reply {
  client.post("/password", json.object().put("old_password", from).put("new_password", to).finish())
}

pub fn signed_up(name: Str) -> TestClient {
  as_user(name).with_login(anonymous().post("/join", credentials(name)))
}

pub fn signed_in(name: Str) -> TestClient {
  as_user(name).with_login(log_in_with(name, first_password(name)))
}

pub fn named(name: Str) -> Text { json.object().put("name", name).finish() }

pub fn written(text: Str) -> Text { json.object().put("text", text).finish() }

pub data Team { root: TestClient, ann: TestClient, bo: TestClient, cy: TestClient, di: TestClient }

// Runs a scene in which the team has joined, and there's no channel or group yet.
pub fn with_team(scene: fn(Team)) {
  with_server(() => scene(Team {
    root: signed_in("root"),
    ann: signed_up("ann"),
    bo: signed_up("bo"),
    cy: signed_up("cy"),
    di: signed_up("di"),
  }))
}

// Runs a scene with the channel "general", which Ann has created.
pub fn with_general(scene: fn(Team)) {
  with_team(team => {
    create_public(team.ann, "general")
    scene(team)
  })
}

// Runs a scene in which the group eng lists Bo and the group web, which lists Cy. Root has created
// the public channel "general", and Ann the private channel "plans".
pub fn with_plans(scene: fn(Team)) {
  with_team(team => {
    add_group(team, "web", ["cy"])
    add_group(team, "eng", ["bo", "web"])
    create_public(team.root, "general")
    create_private(team.ann, "plans")
    scene(team)
  })
}

// Posts a message in a place, such as "general" or "general:1", and returns its id.
pub fn say(author: TestClient, place: Str, text: Str) -> Int {
  author.post("/channels/{place}/messages", written(text)).int_at("id")
}

pub fn sharing(text: Str, original: Int) -> Text {
  json.object().put("text", text).put("shares", original).finish()
}

pub fn share(author: TestClient, place: Str, text: Str, original: Int) -> Reply {
  author.post("/channels/{place}/messages", sharing(text, original))
}

// Replaces a message's text, and returns the reply's status.
pub fn edit_to(author: TestClient, id: Int, text: Str) -> Int {
  author.patch("/messages/{id}", written(text)).status()
}

pub fn add_group(team: Team, name: Str, members: [Str]) {
  expect team.root.post("/groups", named(name)).status() == 201
  for member in members {
    expect team.root.put("/groups/{name}/members/{member}", "").status() == 204
  }
}

// The names of a place's followers, with spaces between them.
pub fn followers(team: Team, place: Str) -> Text {
  listed(team.root, "/channels/{place}/followers")
}

pub fn mark_as_read(reader: TestClient, place: Str, through: Int) -> Reply {
  reader.post("/channels/{place}/read", json.object().put("through", through).finish())
}

data Badge is json.Json { place: Text, unread: Int, mentions: Int }
data Badges is json.Json { unread: Int, mentions: Int, places: List<Badge> }

// Someone's badges, as in "general 2/1" for two unread messages and one mention. This also checks
// each of them against the list behind it.
pub fn badges_of(client: TestClient) -> Text {
  badges = json.decode<Badges>(client.get("/badges").body)
  expect badges.unread == badges.places.sum(badge => badge.unread)
  expect badges.mentions == badges.places.sum(badge => badge.mentions)
  for badge in badges.places {
    path = "/channels/{badge.place}"
    expect client.get("{path}/unread").int_at("items.size") == badge.unread
    expect client.get("{path}/unread-mentions").int_at("items.size") == badge.mentions
  }

  badges.places.map(badge => "{badge.place} {badge.unread}/{badge.mentions}").join(", ")
}

pub fn create_public(creator: TestClient, name: Str) {
  expect creator.post("/channels", named(name)).status() == 201
}

pub fn create_private(creator: TestClient, name: Str) {
  body = json.object().put("name", name).put("private", true).finish()
  expect creator.post("/channels", body).status() == 201
}

pub fn add_to_plans(member: TestClient, who: Str) -> Int {
  member.put("/channels/plans/members/{who}", "").status()
}

pub fn remove_from_plans(member: TestClient, who: Str) -> Int {
  member.delete("/channels/plans/members/{who}").status()
}

// A list of names or places, with spaces between them.
pub fn listed(client: TestClient, path: Str) -> Text {
  json.decode<List<Text>>(client.get(path).json_at("items")).join(" ")
}

// Tries every route that takes a channel, a place or a message, on a channel and one of its
// messages. Each has to answer just as it does for ones that never existed.
pub fn expect_hidden(outsider: TestClient, channel: Str, id: Int) {
  hidden = try_every_route(outsider, channel, id)
  expect hidden == try_every_route(outsider, "nope", 99)
  expect hidden.all(((status, _)) => status == 404)
}

fn try_every_route(client: TestClient, channel: Str, id: Int) -> List<(Int, Text)> {
  var replies = [
    client.get("/messages/{id}"),
    client.get("/messages/{id}/mentions"),
    client.patch("/messages/{id}", written("@ann")),
    client.delete("/messages/{id}"),
  ].map(reply => reply)

  for place in ["{channel}", "{channel}:{id}", "general:{id}"] {
    path = "/channels/{place}"
    for list in ["", "/members", "/messages", "/followers", "/unread", "/unread-mentions"] {
      replies.push(client.get("{path}{list}"))
    }

    replies.push(client.post("{path}/messages", written("@ann")))
    replies.push(client.put("{path}/follow", ""))
    replies.push(client.delete("{path}/follow"))
    for who in [client.name, "ann", "eng", "zed"] {
      replies.push(client.put("{path}/members/{who}", ""))
      replies.push(client.delete("{path}/members/{who}"))
    }

    for through in [0, 1_000] { replies.push(mark_as_read(client, place, through)) }
  }

  replies.map<(Int, Text)>(reply => (reply.status(), reply.body))
}
