import /src/state { Person }
import ./sample { a_group, broken_rule }

test "a person keeps their name" {
  rule = "a person keeps their name"
  expect broken_rule("cy", state => state.people.put("cy", Person { account: "id-cy" })) == ""
  expect broken_rule("cy", state => state.people.put("ann", Person { account: "id-cy" })) == rule
  expect broken_rule("ann", state => state.people.remove("ann")) == rule
}

test "a name means a person or a group, and never both" {
  rule = "a name means a person or a group, and never both"
  expect broken_rule("root", state => state.groups.put("ann", a_group)) == rule
  expect broken_rule("eng", state => state.people.put("eng", Person { account: "id-eng" })) == rule
}

test "only an administrator changes a group" {
  by = each("root", "ann")
  rule = if by == "root" { "" } else { "only an administrator changes a group" }
  expect broken_rule(by, state => state.groups.put("ops", a_group)) == rule
  expect broken_rule(by, state => state.listings.put(("eng", "bo"), :person)) == rule
  expect broken_rule(by, state => state.listings.remove(("eng", "ann"))) == rule
}
