import ./sample { broken_rule, broken_rule_from, general, left_by, plans }

test "people choose for themselves what to follow" {
  rule = "people choose for themselves what to follow"
  chosen = Follow { since: 0, is_chosen: true }
  expect broken_rule("bo", state => state.follows.put((general, "bo"), chosen)) == ""
  expect broken_rule("ann", state => state.follows.put((general, "bo"), chosen)) == rule
  expect broken_rule("bo", state => state.follows.remove((general, "ann"))) == rule
}

test "adding someone may have them follow just that channel, from that moment" {
  rule = "people choose for themselves what to follow"
  chosen = Follow { since: 2, is_chosen: true }
  (place, follow) = each(
    (plans, chosen),
    (plans, Follow { ..chosen, since: 0 }),
    (plans.thread_of(1), chosen),
    (general, chosen),
  )

  expect broken_rule("ann", state => {
    state.memberships.put(("plans", "root"), ())
    state.follows.put((place, "root"), follow)
  }) == if (place, follow) == (plans, chosen) { "" } else { rule }

  expect broken_rule("ann", state => state.follows.put((plans, "bo"), chosen)) == rule
}

test "anyone may take away the following of someone who has left, in that channel" {
  (removed, place) = (each("bo", "ann", "nobody"), each(plans, general))
  rule = "people choose for themselves what to follow"
  expect broken_rule_from(left_by(removed), "root", state => {
    state.follows.remove((place, "bo"))
  }) == if removed == "bo" and place == plans { "" } else { rule }
}
