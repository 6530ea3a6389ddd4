import ./state { Person }

// Groups g0, g1 and so on, with nothing in them.
fn with_groups(count: Int) -> State {
  var state = State {}
  for i in 0..count { create(edit state, "g{i}", Moment.epoch()) }
  state
}

test "a group can't contain itself, however indirectly" {
  var state = with_groups(3)
  add_member(edit state, "g0", "g1")
  add_member(edit state, "g1", "g2")
  add_member(edit state, "g0", "g2")
  expect add_member(edit state, "g2", each("g0", "g1", "g2")) fails error.Error {
    code: "cycle",
    ..,
  }
}

test "groups nest 32 deep, whichever link comes last" {
  var state = with_groups(33)
  last = each(0, 15, 30)
  for i in 0..31 {
    if i != last { add_member(edit state, "g{i}", "g{i + 1}") }
  }

  add_member(edit state, "g{last}", "g{last + 1}")
  expect add_member(edit state, "g31", "g32") fails error.Error { code: "too_deep", .. }
  expect add_member(edit state, "g32", "g0") fails error.Error { code: "too_deep", .. }

  state.people.insert("ann", Person { account: "a" })
  add_member(edit state, "g31", "ann")
  expect reach(state.listings, ["g0"])["ann"].size == 32
}

test "a deleted group is taken out of the groups that listed it" {
  var state = with_groups(3)
  add_member(edit state, "g0", "g1")
  add_member(edit state, "g1", "g2")
  delete(edit state, "g1")
  expect state.listings.size() == 0 and state.groups.size() == 2
}

test "there's a limit on groups, and on their members" {
  set_time_limit(120s)
  var state = with_groups(2_000)
  expect create(edit state, "extra", Moment.epoch()) fails error.Error { code: "too_many", .. }

  for i in 1..100_000 { state.listings.insert(("g0", "p{i}"), :person) }
  add_member(edit state, "g1", "g2")
  expect add_member(edit state, "g1", "g3") fails error.Error { code: "too_many", .. }
}
