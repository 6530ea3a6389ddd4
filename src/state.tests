// These tests break each rule in `State.rules` on purpose. The routes never do, so nothing else
// would notice if a rule were weakened or removed.

const a_group = Group { created_at: Moment.epoch() }

const general = Place.of_channel("general")
const plans = Place.of_channel("plans")

fn message_by(author: Name) -> Message {
  Message { place: general, author, text: "hello", posted_at: Moment.epoch() }
}

const deleted = Message { ..message_by("ann"), text: none }

fn sample() -> State {
  var state = State {}
  for name in ["ann", "bo", "root"] { state.people.insert(name, Person { account: "id-{name}" }) }
  state.groups.insert("eng", a_group)
  state.listings.insert(("eng", "ann"), :person)
  for name in ["general", "other"] { state.channels.insert(name, Channel { creator: "ann" }) }
  state.channels.insert("plans", Channel { creator: "ann", is_private: true })
  for name in ["ann", "bo"] { state.memberships.insert(("plans", name), ()) }
  state.messages.insert(state.tick(), message_by("ann"))
  state.messages.insert(state.tick(), deleted)
  state.mentions.insert((1, "root"), Mention { place: general, tick: 1, via: [] })
  for name in ["bo", "root"] { state.news.insert((name, general), Bookmark.blank()) }
  state.follows.insert((general, "ann"), Follow { since: 0, is_chosen: true })
  state.read_marks.insert(("ann", general), 1)
  state
}

// Returns the rule that this edit of the sample breaks, or "" if it breaks none.
fn broken_rule(by: Str, make_edit: fn(edit State)) -> Text {
  broken_rule_from(sample(), by, make_edit)
}

fn broken_rule_from(before: State, by: Str, make_edit: fn(edit State)) -> Text {
  role = if by == "root" { admin_role } else { 0 }
  var after = copy before, tx = saved_state.fake_tx("id-{by}", Moment.epoch(), role)
  make_edit(edit after)
  saved_state.run_rules(before, after, edit tx)
  tx.broken_rule.map(rule => "{rule.text()}") else ""
}

test "a person keeps their name" {
  rule = "a person keeps their name"
  expect broken_rule("cy", state => state.people.put("cy", Person { account: "id-cy" })) == ""
  expect broken_rule("cy", state => state.people.put("ann", Person { account: "id-cy" })) == rule
  expect broken_rule("ann", state => state.people.remove("ann")) == rule
}

test "a name means a person or a group, and never both" {
  rule = "a name means a person or a group, and never both"
  expect broken_rule("root", state => state.groups.put("ann", a_group)) == rule
  expect broken_rule("eng", state => state.people.put("eng", Person { account: "id-eng" })) == rule
}

test "only an administrator changes a group" {
  by = each("root", "ann")
  rule = if by == "root" { "" } else { "only an administrator changes a group" }
  expect broken_rule(by, state => state.groups.put("ops", a_group)) == rule
  expect broken_rule(by, state => state.listings.put(("eng", "bo"), :person)) == rule
  expect broken_rule(by, state => state.listings.remove(("eng", "ann"))) == rule
}

test "a channel stays as it was created" {
  rule = "a channel stays as it was created"
  expect broken_rule("ann", state => state.channels.put("new", Channel { creator: "ann" })) == ""
  expect broken_rule("ann", state => state.channels.put("plans", Channel { creator: "ann" }))
    == rule
  expect broken_rule("ann", state => state.channels.remove("plans")) == rule
}

test "only a member changes a private channel's members" {
  rule = "only a member changes a private channel's members"
  expect broken_rule("bo", state => state.memberships.put(("plans", "root"), ())) == ""
  expect broken_rule("root", state => state.memberships.put(("plans", "root"), ())) == rule
  expect broken_rule("root", state => state.memberships.remove(("plans", "bo"))) == rule
  expect broken_rule("ann", state => state.memberships.put(("general", "ann"), ())) == rule

  first = each("root", "bo")
  expect broken_rule("root", state => {
    state.channels.put("new", Channel { creator: "root", is_private: true })
    state.memberships.put(("new", first), ())
  }) == if first == "root" { "" } else { rule }
}

test "only someone who is removed has left" {
  is_removed = each(true, false)
  expect broken_rule("ann", state => {
    if is_removed { state.memberships.remove(("plans", "bo")) }
    state.departures.insert(("plans", "bo"), Moment.epoch())
  }) == if is_removed { "" } else { "only someone who is removed has left" }
}

test "an outsider writes nothing in a channel" {
  by = each("bo", "root")
  rule = if by == "bo" { "" } else { "an outsider writes nothing in a channel" }
  message = Message { ..message_by(by), place: plans }
  expect broken_rule(by, state => state.messages.insert(state.tick(), message)) == rule
  expect broken_rule(by, state => state.read_marks.put((by, plans), 1)) == rule
}

test "only its author writes a message" {
  rule = "only its author writes a message"
  expect broken_rule("bo", state => {
    state.messages.put(3, message_by("bo"))
    state.news.insert(("ann", general), Bookmark.blank())
  }) == ""

  expect broken_rule("bo", state => state.messages.put(3, message_by("ann"))) == rule
  expect broken_rule("bo", state => state.messages.put(1, message_by("bo"))) == rule
  expect broken_rule("root", state => state.messages.remove(1)) == rule
}

test "a mention comes from its message's author, and is for someone else" {
  rule = "a mention comes from its message's author, and is for someone else"
  mention = Mention { place: general, tick: 1, via: [] }
  elsewhere = Mention { ..mention, place: Place.of_channel("other") }
  expect broken_rule("ann", state => state.mentions.put((1, "bo"), mention)) == ""
  expect broken_rule("root", state => state.mentions.put((1, "bo"), mention)) == rule
  expect broken_rule("ann", state => state.mentions.put((1, "ann"), mention)) == rule
  expect broken_rule("ann", state => state.mentions.put((3, "bo"), mention)) == rule
  expect broken_rule("ann", state => state.mentions.put((1, "bo"), elsewhere)) == rule
}

test "people choose for themselves what to follow" {
  rule = "people choose for themselves what to follow"
  chosen = Follow { since: 0, is_chosen: true }
  expect broken_rule("bo", state => state.follows.put((general, "bo"), chosen)) == ""
  expect broken_rule("ann", state => state.follows.put((general, "bo"), chosen)) == rule
  expect broken_rule("bo", state => state.follows.remove((general, "ann"))) == rule
}

test "adding someone may have them follow just that channel, from that moment" {
  rule = "people choose for themselves what to follow"
  chosen = Follow { since: 2, is_chosen: true }
  (place, follow) = each(
    (plans, chosen),
    (plans, Follow { ..chosen, since: 0 }),
    (plans.thread_of(1), chosen),
    (general, chosen),
  )

  expect broken_rule("ann", state => {
    state.memberships.put(("plans", "root"), ())
    state.follows.put((place, "root"), follow)
  }) == if (place, follow) == (plans, chosen) { "" } else { rule }

  expect broken_rule("ann", state => state.follows.put((plans, "bo"), chosen)) == rule
}

test "anyone may take away the following and mentions of someone who has left, in that channel" {
  var before = sample()
  for place in [plans, general] {
    id = before.tick()
    before.messages.insert(id, Message { ..message_by("ann"), place })
    before.mentions.insert((id, "bo"), Mention { place, tick: id, via: [] })
    before.follows.insert((place, "bo"), Follow { since: id, is_chosen: true })
  }

  removed = each("bo", "ann", "nobody")
  before.memberships.remove(("plans", removed))
  before.departures.insert(("plans", removed), Moment.epoch())
  (place, id) = each((plans, 3), (general, 4))
  is_allowed = removed == "bo" and place == plans
  expect broken_rule_from(before, "root", state => { state.follows.remove((place, "bo")) })
    == if is_allowed { "" } else { "people choose for themselves what to follow" }

  expect broken_rule_from(before, "root", state => { state.mentions.remove((id, "bo")) })
    == if is_allowed {
      ""
    } else {
      "a mention comes from its message's author, and is for someone else"
    }
}

test "people mark things read for themselves, and only what has happened" {
  expect broken_rule("bo", state => state.read_marks.put(("bo", general), 1)) == ""
  expect broken_rule("root", state => state.read_marks.put(("bo", general), 1))
    == "people mark things read for themselves"

  rule = "nothing is read before it has happened"
  expect broken_rule("bo", state => state.read_marks.put(("bo", general), 3)) == rule
  expect broken_rule("bo", state => { state.last_tick = 0 }) == rule
}

test "a message stays in its place, and stays deleted" {
  rule = "a message stays in its place, and stays deleted"
  moved = Message { ..message_by("ann"), place: Place.of_channel("other") }
  expect broken_rule("ann", state => state.messages.put(1, moved)) == rule
  expect broken_rule("ann", state => state.messages.put(2, message_by("ann"))) == rule
}

test "a message keeps what it shares" {
  var before = sample()
  before.messages.insert(before.tick(), Message { ..message_by("ann"), shares: 1 })
  shares: MessageId? = each(some(1), some(2), none)
  edited = Message { ..message_by("ann"), text: "edited", shares }
  expect broken_rule_from(before, "ann", state => state.messages.put(3, edited))
    == if shares == 1 { "" } else { "a message keeps what it shares" }
}

test "people share only what they can read" {
  var before = sample()
  before.messages.insert(before.tick(), Message { ..message_by("ann"), place: plans })
  (by, original) = (each("bo", "root"), each(1, 2, 3, 4))  // public, deleted, private and unknown
  is_allowed = original == 1 or (original == 3 and by == "bo")
  expect broken_rule_from(before, by, state => {
    state.messages.insert(state.tick(), Message { ..message_by(by), shares: original })
    state.news.insert(("ann", general), Bookmark.blank())
  }) == if is_allowed { "" } else { "people share only what they can read" }
}

test "a deleted message mentions nobody" {
  rule = "a deleted message mentions nobody"
  mention = Mention { place: general, tick: 2, via: [] }
  expect broken_rule("ann", state => state.messages.put(1, deleted)) == rule
  expect broken_rule("ann", state => state.mentions.put((2, "bo"), mention)) == rule
}

test "a badge is listed until it's zero" {
  rule = "a badge is listed until it's zero"
  expect broken_rule("bo", state => state.news.remove(("bo", general))) == ""
  expect broken_rule("root", state => state.news.remove(("root", general))) == rule
}

test "a read mark never moves back" {
  rule = "a read mark never moves back"
  expect broken_rule("ann", state => state.read_marks.put(("ann", general), 2)) == ""
  expect broken_rule("ann", state => state.read_marks.put(("ann", general), 0)) == rule
  expect broken_rule("ann", state => state.read_marks.remove(("ann", general))) == rule
}

test "a mark in `news` is held to the same rules, but anyone may move it to `read_marks`" {
  key: (Name, Place) = ("bo", general)
  expect broken_rule("bo", state => state.news.put(key, Bookmark.at(1))) == ""
  expect broken_rule("root", state => state.news.put(key, Bookmark.at(1)))
    == "people mark things read for themselves"
  expect broken_rule("bo", state => state.news.put(key, Bookmark.at(3)))
    == "nothing is read before it has happened"
  expect broken_rule("root", state => state.news.put(("root", plans), Bookmark.at(1)))
    == "an outsider writes nothing in a channel"

  var before = sample()
  before.news.put(key, Bookmark.at(1))
  expect broken_rule_from(before, "bo", state => state.news.remove(key))
    == "a read mark never moves back"
  expect broken_rule_from(before, "root", state => {
    state.news.remove(key)
    state.read_marks.put(key, 1)
  }) == ""
}

test "a new item to read has its badge listed" {
  is_noted = each(true, false)
  rule = if is_noted { "" } else { "a new item to read has its badge listed" }
  expect broken_rule("bo", state => {
    state.messages.insert(state.tick(), message_by("bo"))
    if is_noted { state.news.insert(("ann", general), Bookmark.blank()) }
  }) == rule

  expect broken_rule("ann", state => {
    state.mentions.insert((1, "cy"), Mention { place: general, tick: state.tick(), via: [] })
    if is_noted { state.news.insert(("cy", general), Bookmark.blank()) }
  }) == rule

  expect broken_rule("ann", state => {
    state.follows.insert((general, "cy"), Follow { since: 0, is_chosen: false })
    if is_noted { state.news.insert(("cy", general), Bookmark.blank()) }
  }) == rule
}

test "a badge that's zero needn't be listed" {
  expect broken_rule("ann", state => state.messages.insert(state.tick(), message_by("ann"))) == ""
  late = Follow { since: 2, is_chosen: false }
  expect broken_rule("ann", state => state.follows.insert((general, "cy"), late)) == ""
}
