import tasks
import server/scenarios {
  anonymous, as_user, checkpoint, count_writes_containing, kill, Reply, start,
}
import /src/scene {
  badges_of, change_password, credentials, credentials_with, first_password, listed, log_in_with,
  named, say, signed_in, signed_up, with_general, with_server, with_team, written,
}

with scenarios

fn join_status(name: Str) -> Int { anonymous().post("/join", credentials(name)).status() }

test "people are listed by name, a page at a time, after a crash too" {
  with_server(() => {
    for name in ["cy", "ann", "bo"] { _ = signed_up(name) }
    kill()
    start([])
    ann = signed_in("ann")
    first = ann.get("/people?limit=2")
    expect first.json_at("items") == `["ann","bo"]`
    rest = ann.get("/people?from={first.text_at("next")}")
    expect rest.body == `{"items":["cy","root"],"next":null}`
    expect ann.get("/people?limit=2&from=nonsense").body == first.body
    expect ann.post("/logout", "").status() == 204
    expect ann.get("/people").status() == 401
  })
}

test "a name has to be free, and one that can be mentioned" {
  with_server(() => {
    expect join_status("ann") == 201
    expect join_status("ann") == 409
    for name in ["Bo", "bo-", "bo b", ""] { expect join_status(name) == 400 }
  })
}

test "a retried join gets 409, and the new member can log in" {
  with_server(() => {
    joiner = anonymous().with_header("idempotency-key", "once")
    expect joiner.post("/join", credentials("di")).status() == 201
    again = joiner.post("/join", credentials("di"))
    expect again.status() == 409 and again.text_at("error") == "taken"
    expect listed(signed_in("di"), "/people") == "di root"
  })
}

test "nobody changes their own role or an equal's" {
  with_team(team => {
    expect team.root.put("/admins/ann", "").status() == 204
    expect team.ann.put("/admins/bo", "").status() == 204
    for refused in [
      team.ann.delete("/admins/bo"),
      team.ann.put("/admins/bo", ""),
      team.ann.delete("/admins/ann"),
      team.root.delete("/admins/root"),
    ] {
      expect refused.status() == 403 and refused.text_at("error") == "outranked"
    }

    expect team.root.put("/admins/zed", "").status() == 404
  })
}

test "a dismissed administrator's retry gets 409, and isn't done again" {
  with_general(team => {
    expect team.root.put("/admins/bo", "").status() == 204
    retrier = team.bo.with_header("idempotency-key", "once")
    expect retrier.post("/channels/general/messages", written("once")).status() == 201
    expect team.root.delete("/admins/bo").status() == 204
    again = retrier.post("/channels/general/messages", written("once"))
    expect again.status() == 409 and again.text_at("error") == "role_lowered"
    expect team.ann.get("/channels/general/messages").int_at("items.size") == 1
  })
}

const new_phrase = "a brand new long phrase"

test "changing my password ends my earlier sessions, and a refused change ends none" {
  with_general(team => {
    _ = say(team.ann, "general", "@bo hi")
    sessions = [team.bo, signed_in("bo")]
    wrong = change_password(team.bo, "not his password", new_phrase)
    expect wrong.status() == 403 and wrong.text_at("error") == "bad_password"
    expect change_password(team.bo, first_password("bo"), "").status() == 400
    expect sessions.all(session => session.get("/badges").status() == 200)

    changed = change_password(team.bo, first_password("bo"), new_phrase)
    expect changed.status() == 200
    expect sessions.all(session => session.get("/badges").status() == 401)
    expect badges_of(as_user("bo").with_login(changed, "token")) == "general 0/1"
    expect team.ann.get("/badges").status() == 200
    expect change_password(anonymous(), new_phrase, "yet another phrase").status() == 401
  })
}

test "a restart brings back no old password or session, even the owner's" {
  with_general(team => {
    earlier = [("root", team.root), ("bo", team.bo)]
    for (name, session) in earlier {
      expect change_password(session, first_password(name), new_phrase).status() == 200
    }

    kill()
    start([])
    for (name, session) in earlier {
      expect session.get("/badges").status() == 401
      expect log_in_with(name, first_password(name)).status() == 401
      expect log_in_with(name, new_phrase).status() == 200
    }

    start(["ADMIN_PASSWORD=yet another phrase"])
    expect log_in_with("root", "yet another phrase").status() == 401
    root = as_user("root").with_login(log_in_with("root", new_phrase))
    expect root.post("/groups", named("eng")).status() == 201
  })
}

test "a new password is refused just when joining would refuse it, and then nothing changes" {
  password = each<Text>(
    "seven 7",
    "eight 88",
    "é".repeat(7),
    "x".repeat(4_096),
    "x".repeat(4_097),
    "ILoveYou",
    "kristoss",
    "KRISToss",
    " kristoss\n",
    "\u{3000}kristoss\u{a0}",
    "\u{212a}ristoss",
    "kri\u{17f}toss",
    "kr\u{130}stoss",
    "krI\u{307}stoss",
    "kr\u{131}stoss",
    "kri\u{fb06}oss ",
    "\u{ff4b}ristoss",
    "kristoss\u{200b}",
    "kristoß ",
    "KRISTO\u{1e9e} ",
    "krístoss",
    "kristoss\u{0}",
    "kristoss!",
    "kris toss",
  )

  with_server(() => {
    joined = anonymous().post("/join", credentials_with("kristoss", password))
    if joined.status() == 201 {
      member = as_user("kristoss").with_login(joined)
      changed = change_password(member, password, new_phrase)
      expect change_password(member.with_login(changed), new_phrase, password).status() == 200
      return
    }

    member = signed_up("kristoss")
    refused = change_password(member, first_password("kristoss"), password)
    expect refused.status() == 400 and refused.text_at("error") == joined.text_at("error")
    expect member.get("/badges").status() == 200
    expect log_in_with("kristoss", first_password("kristoss")).status() == 200
  })
}

test "a stolen session gets few guesses at the password, and can't leave it out" {
  with_server(() => {
    thief = signed_up("bo")
    for old in ["", `"old_password":null,`] {
      expect thief.post("/password", "\{{old}\"new_password\":\"{new_phrase}\"}").status() == 400
    }

    statuses = List.filled_by(11, i => change_password(thief, "guess {i}", new_phrase).status())
    expect statuses == List.filled(10, 403) + [429]
    expect change_password(thief, first_password("bo"), new_phrase).status() == 429

    // Bo still gets in, and can shut the thief out once another try is due.
    bo = signed_in("bo")
    scenarios.wait(30s)
    expect change_password(bo, first_password("bo"), new_phrase).status() == 200
  })
}

test "a new password is in no answer, no log and no file" {
  with_server(() => {
    bo = signed_up("bo").with_header("idempotency-key", "once")
    since = checkpoint()
    replies = [
      change_password(bo, "a guess", new_phrase),
      bo.post("/password", "\{\"new_password\":\"{new_phrase}\" oops"),
      change_password(bo, first_password("bo"), new_phrase),
      change_password(bo, first_password("bo"), new_phrase),
    ]

    expect replies.map(reply => reply.status()) == [403, 400, 200, 401]
    expect not replies.any(reply => reply.contains(new_phrase))
    scenarios.wait(10s)
    expect since.was_logged("/password") and since.places_reached(new_phrase).is_empty()
    expect count_writes_containing(new_phrase) == 0
  })
}

const door_code = "blue door 42"

// `code` is JSON.
fn join_with(name: Str, code: Str) -> Reply {
  anonymous().post("/join", credentials(name).trim_suffix("}") + `,"code":` + code + "}")
}

fn is_bad_code(reply: Reply) -> Bool {
  reply.status() == 403 and reply.text_at("error") == "bad_code"
}

test "a join code keeps out whoever lacks it, and leaves members alone" {
  with_server(() => {
    ann = signed_up("ann")
    start(["JOIN_CODE={door_code}"])
    near_misses = ["Blue door 42", "blue door 4", "blue door 42 ", "blue door 42\u{0}", ""]
    for name in ["ed", "ann"] {
      expect is_bad_code(anonymous().post("/join", credentials(name)))
      for text in near_misses { expect is_bad_code(join_with(name, json.quote(text))) }
      for code in ["null", "true", `["blue door 42"]`] { expect is_bad_code(join_with(name, code)) }
    }

    expect ann.get("/people").json_at("items") == `["ann","root"]`
    expect log_in_with("ed", first_password("ed")).status() == 401
    expect join_with("ann", json.quote(door_code)).status() == 409
    expect join_with("ed", json.quote(door_code)).status() == 201
    expect signed_in("ann").get("/people").json_at("items") == `["ann","ed","root"]`

    start(["JOIN_CODE= é "])
    expect is_bad_code(join_with("flo", json.quote(door_code)))
    expect is_bad_code(join_with("flo", `"é"`))
    expect join_with("flo", `" \u00e9 "`).status() == 201
    expect ann.get("/people").status() == 200 and signed_in("ed").get("/people").status() == 200
  })
}

test "without a join code, any code is ignored" {
  with_server(() => {
    for i, code in [`"anything"`, `""`, "null", "42"] {
      expect join_with("p{i}", code).status() == 201
    }
  })
}

test "the join code is in no answer, no log and no file" {
  with_server(() => {
    since = checkpoint()
    start(["JOIN_CODE={door_code}"])
    right = json.quote(door_code)
    replies = [
      join_with("ed", right),
      join_with("ed", right),
      join_with("Not a name", right),
      join_with("flo", right + "oops"),
      join_with("flo", json.quote("{door_code}!")),
    ]

    expect replies.map(reply => reply.status()) == [201, 409, 400, 400, 403]
    expect not replies.any(reply => reply.contains(door_code))
    scenarios.wait(10s)
    expect since.was_logged("/join") and since.places_reached(door_code).is_empty()
    expect not since.output().contains(door_code) and count_writes_containing(door_code) == 0
  })
}

test "wrong codes and sign-ups share one limit, and past it a right code looks like a wrong one" {
  set_time_limit(120s)
  with_server(() => {
    start(["JOIN_CODE={door_code}"])
    expect join_with("ann", json.quote(door_code)).status() == 201
    statuses =
      tasks.map_index(10, _ => List.filled_by(61, _ => join_with("ed", `"a guess"`).status()))
    expect statuses.sum(list => list.count(status => status == 403)) == 599
    expect statuses.sum(list => list.count(status => status == 429)) == 11
    expect join_with("ed", json.quote(door_code)).status() == 429
    expect signed_in("ann").get("/people").json_at("items") == `["ann","root"]`

    scenarios.wait(10s)
    expect join_with("ed", json.quote(door_code)).status() == 201
  })
}
