// Tests of the whole server, which find each route by themselves.
import server/access_test { Customer }
import server/request_search
import server/scenarios
import ./scene { named, read_through, say, signed_in, signed_up, with_server, written }

// If one of these tests can't make a route's request work, send that route one here.
fn set_up_member(name: Str) -> Customer {
  (root, member) = (signed_in("root"), signed_up(name))
  _ = root.put("/admins/{name}", "")
  _ = root.delete("/admins/{name}")
  _ = root.post("/groups", named("{name}-team"))
  _ = root.put("/groups/{name}-team/members/{name}", "")
  _ = member.post("/channels", named(name))
  first = say(member, name, "hello from {name}")
  _ = say(root, "{name}:{first}", "hello @{name}-team")
  _ = read_through(member, name, first)
  _ = member.patch("/messages/{first}", written("hello @root, from {name}"))
  _ = member.delete("/messages/{say(member, name, "a slip")}")
  Customer {
    people: [root, member],
    refused: [(member, "POST PUT DELETE /groups/*"), (member, "/admins/*")],
  }
}

// The whole team shares its channels, so there are no customers to keep apart.
test "strangers are kept out, and members are kept from the administrators' routes" with scenarios {
  set_time_limit(5m)
  access_test.run(with_server, set_up_member, [:shared("/*")])
}

// This sends thousands of generated requests, and fails if one breaks a rule in state.stet, causes
// a panic or gets a 500.
test "no sequence of requests breaks a rule" (seed: request_search.Seed) with scenarios {
  request_search.run(with_server, seed, set_up_member)
}
