import server/scenarios { anonymous, kill, start }
import /src/scene { credentials, signed_in, signed_up, with_server }

with scenarios

fn join_status(name: Str) -> Int { anonymous().post("/join", credentials(name)).status() }

test "people are listed by name, a page at a time, after a crash too" {
  with_server(() => {
    for name in ["cy", "ann", "bo"] { _ = signed_up(name) }
    kill()
    start([])
    ann = signed_in("ann")
    first = ann.get("/people?limit=2")
    expect first.json_at("items") == `["ann","bo"]`
    rest = ann.get("/people?from={first.text_at("next")}")
    expect rest.body == `{"items":["cy","root"],"next":null}`
    expect ann.post("/logout", "").status() == 204
    expect ann.get("/people").status() == 401
  })
}

test "a name has to be free, and one that can be mentioned" {
  with_server(() => {
    expect join_status("ann") == 201
    expect join_status("ann") == 409
    for name in ["Bo", "bo-", "bo b", ""] { expect join_status(name) == 400 }
  })
}
