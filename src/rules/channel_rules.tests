import /src/state { Channel }
import ./sample { broken_rule }

test "a channel stays as it was created" {
  rule = "a channel stays as it was created"
  expect broken_rule("ann", state => state.channels.put("new", Channel { creator: "ann" })) == ""
  expect broken_rule("ann", state => state.channels.put("plans", Channel { creator: "ann" }))
    == rule
  expect broken_rule("ann", state => state.channels.remove("plans")) == rule
}

test "only a member changes a private channel's members" {
  rule = "only a member changes a private channel's members"
  expect broken_rule("bo", state => state.memberships.put(("plans", "root"), ())) == ""
  expect broken_rule("root", state => state.memberships.put(("plans", "root"), ())) == rule
  expect broken_rule("root", state => state.memberships.remove(("plans", "bo"))) == rule
  expect broken_rule("ann", state => state.memberships.put(("general", "ann"), ())) == rule

  first = each("root", "bo")
  expect broken_rule("root", state => {
    state.channels.put("new", Channel { creator: "root", is_private: true })
    state.memberships.put(("new", first), ())
  }) == if first == "root" { "" } else { rule }
}

test "only someone who is removed has left" {
  is_removed = each(true, false)
  expect broken_rule("ann", state => {
    if is_removed { state.memberships.remove(("plans", "bo")) }
    state.departures.insert(("plans", "bo"), Moment.epoch())
  }) == if is_removed { "" } else { "only someone who is removed has left" }
}
