// Helpers for the tests that run the real server on a simulated network, disk and clock.
import json
import server/scenarios { TestClient, anonymous, as_user }
import ./main

// The server's owner is "root".
pub fn with_server(scene: fn()) {
  settings = ["ADMIN_NAME=root", "ADMIN_PASSWORD=the password of root"]
  scenarios.run(main.main, settings: settings, scene)
}

pub fn credentials(name: Str) -> Text {
  json.object().put("name", name).put("password", "the password of {name}").finish()
}

pub fn signed_up(name: Str) -> TestClient {
  as_user(name).with_login(anonymous().post("/join", credentials(name)))
}

pub fn signed_in(name: Str) -> TestClient {
  as_user(name).with_login(anonymous().post("/login", credentials(name)))
}

pub fn named(name: Str) -> Text { json.object().put("name", name).finish() }
