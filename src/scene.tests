// Helpers for the tests that run the real server on a simulated network, disk and clock.
import json
import server/scenarios { Reply, TestClient, anonymous, as_user }
import ./main

// The server's owner is "root".
pub fn with_server(scene: fn()) {
  settings = ["ADMIN_NAME=root", "ADMIN_PASSWORD=the password of root"]
  scenarios.run(main.main, settings: settings, scene)
}

pub fn credentials(name: Str) -> Text {
  json.object().put("name", name).put("password", "the password of {name}").finish()
}

pub fn signed_up(name: Str) -> TestClient {
  as_user(name).with_login(anonymous().post("/join", credentials(name)))
}

pub fn signed_in(name: Str) -> TestClient {
  as_user(name).with_login(anonymous().post("/login", credentials(name)))
}

pub fn named(name: Str) -> Text { json.object().put("name", name).finish() }

pub fn written(text: Str) -> Text { json.object().put("text", text).finish() }

pub data Team { root: TestClient, ann: TestClient, bo: TestClient, cy: TestClient }

// Runs a scene with four people, and the channel "general", which Ann has created.
pub fn with_team(scene: fn(Team)) {
  with_server(() => {
    team = Team {
      root: signed_in("root"),
      ann: signed_up("ann"),
      bo: signed_up("bo"),
      cy: signed_up("cy"),
    }

    expect team.ann.post("/channels", named("general")).status() == 201
    scene(team)
  })
}

// Posts a message in a place, such as "general" or "general:1", and returns its id.
pub fn say(author: TestClient, place: Str, text: Str) -> Int {
  author.post("/channels/{place}/messages", written(text)).int_at("id")
}

// Replaces a message's text, and returns the reply's status.
pub fn edit_to(author: TestClient, id: Int, text: Str) -> Int {
  author.patch("/messages/{id}", written(text)).status()
}

pub fn add_group(team: Team, name: Str, members: [Str]) {
  expect team.root.post("/groups", named(name)).status() == 201
  for member in members {
    expect team.root.put("/groups/{name}/members/{member}", "").status() == 204
  }
}

// The names of a place's followers, with spaces between them.
pub fn followers(team: Team, place: Str) -> Text {
  json.decode<List<Text>>(team.root.get("/channels/{place}/followers").json_at("items")).join(" ")
}

pub fn read_through(reader: TestClient, place: Str, through: Int) -> Reply {
  reader.post("/channels/{place}/read", json.object().put("through", through).finish())
}

data Badge is json.Json { place: Text, unread: Int, mentions: Int }
data Badges is json.Json { unread: Int, mentions: Int, places: List<Badge> }

// Someone's badges, as in "general 2/1" for two unread messages and one mention. This also checks
// each of them against the list behind it.
pub fn badges_of(client: TestClient) -> Text {
  badges = json.decode<Badges>(client.get("/badges").body)
  expect badges.unread == badges.places.sum(badge => badge.unread)
  expect badges.mentions == badges.places.sum(badge => badge.mentions)
  for badge in badges.places {
    path = "/channels/{badge.place}"
    expect client.get("{path}/unread").int_at("items.size") == badge.unread
    expect client.get("{path}/unread-mentions").int_at("items.size") == badge.mentions
  }

  badges.places.map(badge => "{badge.place} {badge.unread}/{badge.mentions}").join(", ")
}
