// Tests of the whole server: access, generated requests, races and failures.
import tasks
import server/access_test { Customer }
import server/request_search
import server/scenarios {
  anonymous, as_user, power_loss, Reply, start, stored_rows, TestClient, wait,
}
import server/two_worlds
import ./scene {
  add_to_plans, badges_of, change_password, create_private, edit_to, expect_hidden, first_password,
  listed, log_in_with, mark_as_read, named, remove_from_plans, say, share, sharing, signed_in,
  signed_up, with_general, with_plans, with_server, written,
}

// If one of these tests can't make a route's request work, send that route one here.
fn set_up_member(name: Str) -> Customer {
  (root, joined) = (signed_in("root"), signed_up(name))
  member = joined.with_login(change_password(joined, first_password(name), first_password(name)))
  _ = root.put("/admins/{name}", "")
  _ = root.delete("/admins/{name}")
  _ = root.post("/groups", named("{name}-team"))
  _ = root.put("/groups/{name}-team/members/{name}", "")
  _ = member.post("/channels", named(name))
  first = say(member, name, "hello from {name}")
  _ = say(root, "{name}:{first}", "hello @{name}-team")
  _ = mark_as_read(member, name, first)
  _ = member.patch("/messages/{first}", written("hello @root, from {name}"))
  _ = member.delete("/messages/{say(member, name, "a slip")}")
  create_private(member, "{name}-plans")
  _ = member.put("/channels/{name}-plans/members/root", "")
  _ = member.get("/channels/{name}-plans/members")
  _ = say(root, "{name}-plans", "just for @{name}")
  _ = share(member, name, "look, @root", say(member, "{name}-plans", "a plan"))
  _ = member.delete("/channels/{name}-plans/members/root")
  Customer {
    people: [root, member],
    refused: [(member, "POST PUT DELETE /groups/*"), (member, "/admins/*")],
  }
}

// The whole team shares its public channels, so there are no customers to keep apart.
test "strangers are kept out, and members are kept from the administrators' routes" with scenarios {
  set_time_limit(5m)
  access_test.run(with_server, set_up_member, [:shared("/*")])
}

// This sends thousands of generated requests, and fails if one breaks a rule in rules/, causes a
// panic or gets a 500.
test "no sequence of requests breaks a rule" (seed: request_search.Seed) with scenarios {
  request_search.run(with_server, seed, set_up_member)
}

test "nobody else can tell what Ann has read" with scenarios {
  set_time_limit(5m)
  two_worlds.run(with_server, worlds => {
    (ann, bo) = (signed_up("ann"), signed_up("bo"))
    _ = ann.post("/channels", named("general"))
    id = say(bo, "general", "hello @ann")
    _ = worlds.secretly(
      owner: ann,
      outsiders: [bo, anonymous()],
      () => mark_as_read(ann, "general", id),
    )

    _ = bo.put("/channels/general/members/ann", "")
    _ = bo.delete("/channels/general/members/ann")
  })
}

// Both worlds have a post there, since outsiders may tell from the ticks that something happened.
test "outsiders can't tell what's said in a private channel, even one that they were in"
    with scenarios {
  set_time_limit(5m)
  two_worlds.run(with_server, worlds => {
    (root, ann, bo) = (signed_in("root"), signed_up("ann"), signed_up("bo"))
    create_private(ann, "plans")
    _ = add_to_plans(ann, "bo")
    id = say(bo, "plans", "hello @ann")
    _ = remove_from_plans(ann, "bo")
    _ = worlds.secretly_either(
      owner: ann,
      outsiders: [root, bo],
      () => ann.post("/channels/plans:{id}/messages", written("pay for @bo, says @root")),
      () => ann.post("/channels/plans/messages", written("lunch")),
    )

    for outsider in [root, bo] { expect_hidden(outsider, "plans", id) }
  })
}

test "outsiders can't tell what a share in a public channel shares from a private one"
    with scenarios {
  set_time_limit(5m)
  two_worlds.run(with_server, worlds => {
    (root, ann, bo) = (signed_in("root"), signed_up("ann"), signed_up("bo"))
    _ = root.post("/channels", named("general"))
    create_private(ann, "plans")
    id = say(ann, "plans", "pay for @bo")
    _ = worlds.secretly_either(
      owner: ann,
      outsiders: [root, bo],
      () => share(ann, "general", "@bo look", id),
      () => ann.post("/channels/general/messages", written("@bo look")),
    )

    for outsider in [root, bo] { expect_hidden(outsider, "plans", id) }
  })
}

test "badges are right when posts, edits, deletions and reading overlap" with scenarios {
  with_general(team => {
    (first, second) = (say(team.bo, "general", "one"), say(team.cy, "general", "two @ann"))
    statuses = simulate(only: [], () => tasks.map_index(5, i => match i {
      0 => team.bo.patch("/messages/{first}", written("one @ann")).status()
      1 => team.cy.delete("/messages/{second}").status()
      2 => mark_as_read(team.ann, "general", second).status()
      3 => team.cy.post("/channels/general/messages", written("three")).status()
      else => team.cy.post("/channels/general:{first}/messages", written("@ann")).status()
    }))

    expect statuses == [200, 204, 200, 201, 201]
    expect badges_of(team.ann) == "general 1/1, general:1 1/1"
  })
}

test "an edit that races a deletion leaves no mention behind" with scenarios {
  with_general(team => {
    path = "/messages/{say(team.bo, "general", "one")}"
    statuses = simulate(only: [], () => tasks.map_index(2, i => {
      if i == 0 {
        team.bo.patch(path, written("@cy")).status()
      } else {
        team.bo.delete(path).status()
      }
    }))

    expect statuses == [200, 204] or statuses == [409, 204]
    expect badges_of(team.cy) == "" and badges_of(team.ann) == ""
  })
}

test "a share that races its twin and its original's edit and deletion is made once or not at all"
    with scenarios {
  with_general(team => {
    id = say(team.cy, "general", "one")
    sharer = team.bo.with_header("idempotency-key", "once")
    statuses = simulate(only: [], () => tasks.map_index(4, i => match i {
      0 => edit_to(team.cy, id, "two")
      1 => team.cy.delete("/messages/{id}").status()
      else => sharer.post("/channels/general/messages", sharing("@ann", id)).status()
    }))

    expect statuses[0] is 200 | 409 and statuses[1] == 204
    expect statuses[2..] == [201, 201] or statuses[2..] == [409, 409]
    expect badges_of(team.ann) == if statuses[2] == 201 { "general 1/1" } else { "" }
    expect team.ann.get("/channels/general/messages").json_at("items.0.shared") == "null"
  })
}

test "someone who is removed as they write, follow and are mentioned is left with nothing"
    with scenarios {
  with_plans(team => {
    _ = add_to_plans(team.ann, "eng")
    id = say(team.ann, "plans", "one")
    statuses = simulate(only: [], () => tasks.map_index(5, i => match i {
      0 => remove_from_plans(team.cy, "bo")
      1 => team.ann.patch("/messages/{id}", written("one @bo")).status()
      2 => team.ann.post("/channels/plans:{id}/messages", written("@eng")).status()
      3 => team.bo.put("/channels/plans:{id}/follow", "").status()
      else => team.bo.post("/channels/plans/messages", written("two")).status()
    }))

    expect statuses[..3] == [204, 200, 201]
      and statuses[3] is 204 | 404
      and statuses[4] is 201 | 404
    expect badges_of(team.bo) == "" and listed(team.bo, "/following") == ""
    expect team.bo.get("/mentions").json_at("items") == "[]"
    expect badges_of(team.cy) == "plans {if statuses[4] == 201 { 2 } else { 1 }}/0, plans:1 1/1"
  })
}

test "of two members who leave at once, or remove each other, just one goes" with scenarios {
  names = each(["ann", "bo"], ["bo", "ann"])
  with_plans(team => {
    _ = add_to_plans(team.ann, "bo")
    members = [team.ann, team.bo]
    statuses =
      simulate(only: [], () => tasks.map_index(2, i => remove_from_plans(members[i], names[i])))
    expect statuses.sorted() == [204, if names[0] == "ann" { 409 } else { 404 }]
    expect members.count(member => member.get("/channels/plans").status() == 200) == 1
  })
}

test "adding someone as they're removed or swept brings nothing back" with scenarios {
  with_plans(team => {
    _ = add_to_plans(team.ann, "eng")
    _ = say(team.ann, "plans", "@bo one")
    statuses = simulate(only: [], () => tasks.map_index(3, i => {
      if i == 2 { _ = tasks.sleep(1s) }
      if i == 0 { remove_from_plans(team.cy, "bo") } else { add_to_plans(team.ann, "bo") }
    }))

    expect statuses == [204, 204, 204] and add_to_plans(team.ann, "bo") == 204
    _ = say(team.ann, "plans", "@bo two")
    wait(1m)
    expect badges_of(team.bo) == "plans 1/1" and listed(team.bo, "/following") == "plans plans:2"
  })
}

test "a group is added back, once, while its twin request runs and more of its people are removed"
    with scenarios {
  with_plans(team => {
    _ = add_to_plans(team.ann, "eng")
    _ = say(team.ann, "plans", "@eng one")
    _ = remove_from_plans(team.ann, "bo")
    adder = team.ann.with_header("idempotency-key", "once")
    statuses = simulate(only: [], () => tasks.map_index(3, i => {
      if i == 2 { remove_from_plans(team.ann, "cy") } else { add_to_plans(adder, "eng") }
    }))

    expect statuses == [204, 204, 204]
    _ = say(team.ann, "plans", "@eng two")
    expect badges_of(team.bo) == "plans 1/1" and listed(team.bo, "/following") == "plans plans:2"
    is_back = listed(team.ann, "/channels/plans/members") == "ann bo cy"
    expect badges_of(team.cy) == if is_back { "plans 1/1" } else { "" }

    // A retry adds nobody, even if there's more to sweep.
    expect remove_from_plans(team.ann, "bo") == 204 and add_to_plans(adder, "eng") == 204
    expect team.bo.get("/channels/plans").status() == 404
  })
}

test "whatever fails, a removal happens in full or not at all, and its sweep is finished"
    with scenarios {
  set_time_limit(5m)
  with_plans(team => {
    _ = add_to_plans(team.ann, "eng")
    _ = say(team.ann, "plans:{say(team.ann, "plans", "@eng one")}", "@eng two")
    reply = simulate(() => {
      answer = team.ann.delete("/channels/plans/members/bo")
      wait(2s)
      answer
    })

    is_out = listed(team.ann, "/channels/plans/members") == "ann cy"
    expect is_out or reply.end is not :status(204)
    expect badges_of(team.cy) == "plans 1/1, plans:1 1/1"
    expect badges_of(team.bo) == if is_out { "" } else { badges_of(team.cy) }
    expect listed(team.bo, "/following") == if is_out { "" } else { "plans plans:1" }
    wait(5m)
    expect stored_rows("mentions").size == if is_out { 2 } else { 4 }
    expect stored_rows("departures").is_empty()
  })
}

fn post_with_key(author: TestClient, i: Int) -> Reply {
  author.with_header("idempotency-key", "key-{i}")
    .post("/channels/general/messages", written("@ann {i}"))
}

// This runs many times, each with a crash, a power loss, a full disk or a failed sync somewhere.
test "whatever fails, an acknowledged message is kept and a retry doesn't post it twice"
    with scenarios {
  set_time_limit(5m)
  with_general(team => {
    replies = simulate(() => tasks.map_index(3, i => post_with_key(team.bo, i)))
    for i, reply in replies {
      if reply.end is not :status(201) { continue }
      expect team.ann.get("/messages/{reply.int_at("id")}").text_at("text") == "@ann {i}"
    }

    saved = team.ann.get("/channels/general/messages").int_at("items.size")
    expect badges_of(team.ann) == if saved == 0 { "" } else { "general {saved}/{saved}" }

    // A client that got no reply can't tell if its message was saved, so it tries again.
    expect tasks.map_index(3, i => post_with_key(team.bo, i)).all(reply => reply.status() == 201)
    expect badges_of(team.ann) == "general 3/3"
  })
}

test "whatever fails, a password and its sessions are replaced together, for good, or not at all"
    with scenarios {
  set_time_limit(5m)
  with_server(() => {
    sessions = [signed_up("bo"), signed_in("bo")]
    reply = simulate(() => change_password(sessions[0], first_password("bo"), "a new phrase"))
    power_loss()
    start([])
    is_changed = log_in_with("bo", "a new phrase").status() == 200
    expect is_changed or reply.end is not :status(200)
    earlier = if is_changed { 401 } else { 200 }
    expect log_in_with("bo", first_password("bo")).status() == earlier
    expect sessions.all(session => session.get("/badges").status() == earlier)
  })
}

test "of two changes of password that race each other and a login, only one's session is left"
    with scenarios {
  with_server(() => {
    sessions = [signed_up("bo"), signed_in("bo")]
    replies = simulate(only: [], () => tasks.map_index(3, i => {
      if i == 2 { return log_in_with("bo", first_password("bo")) }
      change_password(sessions[i], first_password("bo"), "new phrase {i}")
    }))

    expect replies[..2].count(reply => reply.status() == 200) == 1
    for i, reply in replies {
      is_winner = i < 2 and reply.status() == 200
      expected = if is_winner { 200 } else { 401 }
      password = if i < 2 { "new phrase {i}" } else { first_password("bo") }
      expect log_in_with("bo", password).status() == expected
      if reply.status() == 200 {
        expect as_user("bo").with_login(reply).get("/badges").status() == expected
      }
    }

    expect sessions.all(session => session.get("/badges").status() == 401)
  })
}
