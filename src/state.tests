// These tests break each rule in `State.rules` on purpose. The routes never do, so nothing else
// would notice if a rule were weakened or removed.

fn sample() -> State {
  var state = State {}
  for name in ["ann", "bo"] { state.people.insert(name, Person { account: "id-{name}" }) }
  state
}

// Returns the rule that this edit of the sample breaks, or "" if it breaks none.
fn broken_rule(by: Str, make_edit: fn(edit State)) -> Text {
  before = sample()
  var after = copy before, tx = saved_state.fake_tx("id-{by}", Moment.epoch())
  make_edit(edit after)
  saved_state.run_rules(before, after, edit tx)
  tx.broken_rule.map(rule => "{rule.text()}") else ""
}

test "a person keeps their name" {
  rule = "a person keeps their name"
  expect broken_rule("cy", state => state.people.put("cy", Person { account: "id-cy" })) == ""
  expect broken_rule("cy", state => state.people.put("ann", Person { account: "id-cy" })) == rule
  expect broken_rule("ann", state => state.people.remove("ann")) == rule
}
