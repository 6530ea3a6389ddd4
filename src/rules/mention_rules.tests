import /src/state { Mention, Place }
import ./sample { broken_rule, broken_rule_from, deleted, general, left_by, plans }

test "a mention comes from its message's author, and is for someone else" {
  rule = "a mention comes from its message's author, and is for someone else"
  mention = Mention { place: general, tick: 1, via: [] }
  elsewhere = Mention { ..mention, place: Place.of_channel("other") }
  expect broken_rule("ann", state => state.mentions.put((1, "bo"), mention)) == ""
  expect broken_rule("root", state => state.mentions.put((1, "bo"), mention)) == rule
  expect broken_rule("ann", state => state.mentions.put((1, "ann"), mention)) == rule
  expect broken_rule("ann", state => state.mentions.put((3, "bo"), mention)) == rule
  expect broken_rule("ann", state => state.mentions.put((1, "bo"), elsewhere)) == rule
}

test "anyone may take away the mentions of someone who has left, in that channel" {
  (removed, (place, id)) = (each("bo", "ann", "nobody"), each((plans, 3), (general, 4)))
  rule = "a mention comes from its message's author, and is for someone else"
  expect broken_rule_from(left_by(removed), "root", state => { state.mentions.remove((id, "bo")) })
    == if removed == "bo" and place == plans { "" } else { rule }
}

test "a deleted message mentions nobody" {
  rule = "a deleted message mentions nobody"
  mention = Mention { place: general, tick: 2, via: [] }
  expect broken_rule("ann", state => state.messages.put(1, deleted)) == rule
  expect broken_rule("ann", state => state.mentions.put((2, "bo"), mention)) == rule
}
