// Tests of the whole server: access, generated requests, races and failures.
import tasks
import server/access_test { Customer }
import server/request_search
import server/scenarios { anonymous, Reply, TestClient }
import server/two_worlds
import ./scene {
  badges_of, create_private, named, read_through, say, signed_in, signed_up, with_server, with_team,
  written,
}

// If one of these tests can't make a route's request work, send that route one here.
fn set_up_member(name: Str) -> Customer {
  (root, member) = (signed_in("root"), signed_up(name))
  _ = root.put("/admins/{name}", "")
  _ = root.delete("/admins/{name}")
  _ = root.post("/groups", named("{name}-team"))
  _ = root.put("/groups/{name}-team/members/{name}", "")
  _ = member.post("/channels", named(name))
  first = say(member, name, "hello from {name}")
  _ = say(root, "{name}:{first}", "hello @{name}-team")
  _ = read_through(member, name, first)
  _ = member.patch("/messages/{first}", written("hello @root, from {name}"))
  _ = member.delete("/messages/{say(member, name, "a slip")}")
  create_private(member, "{name}-plans")
  _ = member.put("/channels/{name}-plans/members/root", "")
  _ = member.get("/channels/{name}-plans/members")
  _ = say(root, "{name}-plans", "just for @{name}")
  _ = member.delete("/channels/{name}-plans/members/root")
  Customer {
    people: [root, member],
    refused: [(member, "POST PUT DELETE /groups/*"), (member, "/admins/*")],
  }
}

// The whole team shares its public channels, so there are no customers to keep apart.
test "strangers are kept out, and members are kept from the administrators' routes" with scenarios {
  set_time_limit(5m)
  access_test.run(with_server, set_up_member, [:shared("/*")])
}

// This sends thousands of generated requests, and fails if one breaks a rule in state.stet, causes
// a panic or gets a 500.
test "no sequence of requests breaks a rule" (seed: request_search.Seed) with scenarios {
  request_search.run(with_server, seed, set_up_member)
}

test "nobody else can tell what Ann has read" with scenarios {
  set_time_limit(5m)
  two_worlds.run(with_server, worlds => {
    (ann, bo) = (signed_up("ann"), signed_up("bo"))
    _ = ann.post("/channels", named("general"))
    id = say(bo, "general", "hello @ann")
    _ = worlds.secretly(
      owner: ann,
      outsiders: [bo, anonymous()],
      () => read_through(ann, "general", id),
    )
  })
}

test "badges are right when posts, edits, deletions and reading overlap" with scenarios {
  with_team(team => {
    (first, second) = (say(team.bo, "general", "one"), say(team.cy, "general", "two @ann"))
    statuses = simulate(only: [], () => tasks.map_index(5, i => match i {
      0 => team.bo.patch("/messages/{first}", written("one @ann")).status()
      1 => team.cy.delete("/messages/{second}").status()
      2 => read_through(team.ann, "general", second).status()
      3 => team.cy.post("/channels/general/messages", written("three")).status()
      else => team.cy.post("/channels/general:{first}/messages", written("@ann")).status()
    }))

    expect statuses == [200, 204, 200, 201, 201]
    expect badges_of(team.ann) == "general 1/1, general:1 1/1"
  })
}

test "an edit that races a deletion leaves no mention behind" with scenarios {
  with_team(team => {
    path = "/messages/{say(team.bo, "general", "one")}"
    statuses = simulate(only: [], () => tasks.map_index(2, i => {
      if i == 0 {
        team.bo.patch(path, written("@cy")).status()
      } else {
        team.bo.delete(path).status()
      }
    }))

    expect statuses == [200, 204] or statuses == [409, 204]
    expect badges_of(team.cy) == "" and badges_of(team.ann) == ""
  })
}

fn post_with_key(author: TestClient, i: Int) -> Reply {
  author.with_header("idempotency-key", "key-{i}")
    .post("/channels/general/messages", written("@ann {i}"))
}

// This runs many times, each with a crash, a power loss, a full disk or a failed sync somewhere.
test "whatever fails, an acknowledged message is kept and a retry doesn't post it twice"
    with scenarios {
  set_time_limit(5m)
  with_team(team => {
    replies = simulate(() => tasks.map_index(3, i => post_with_key(team.bo, i)))
    for i, reply in replies {
      if reply.end is not :status(201) { continue }
      expect team.ann.get("/messages/{reply.int_at("id")}").text_at("text") == "@ann {i}"
    }

    saved = team.ann.get("/channels/general/messages").int_at("items.size")
    expect badges_of(team.ann) == if saved == 0 { "" } else { "general {saved}/{saved}" }

    // A client that got no reply can't tell if its message was saved, so it tries again.
    expect tasks.map_index(3, i => post_with_key(team.bo, i)).all(reply => reply.status() == 201)
    expect badges_of(team.ann) == "general 3/3"
  })
}
