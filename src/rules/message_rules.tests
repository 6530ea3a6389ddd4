import /src/read_marks { Bookmark }
import /src/state { Message, MessageId, Place }
import ./sample { broken_rule, broken_rule_from, general, message_by, plans, sample }

test "an outsider writes nothing in a channel" {
  by = each("bo", "root")
  rule = if by == "bo" { "" } else { "an outsider writes nothing in a channel" }
  message = Message { ..message_by(by), place: plans }
  expect broken_rule(by, state => state.messages.insert(state.tick(), message)) == rule
}

test "only its author writes a message" {
  rule = "only its author writes a message"
  expect broken_rule("bo", state => {
    state.messages.put(3, message_by("bo"))
    state.news.insert(("ann", general), Bookmark.blank())
  }) == ""

  expect broken_rule("bo", state => state.messages.put(3, message_by("ann"))) == rule
  expect broken_rule("bo", state => state.messages.put(1, message_by("bo"))) == rule
  expect broken_rule("root", state => state.messages.remove(1)) == rule
}

test "a message stays in its place, and stays deleted" {
  rule = "a message stays in its place, and stays deleted"
  moved = Message { ..message_by("ann"), place: Place.of_channel("other") }
  expect broken_rule("ann", state => state.messages.put(1, moved)) == rule
  expect broken_rule("ann", state => state.messages.put(2, message_by("ann"))) == rule
}

test "a message keeps what it shares" {
  var before = sample()
  before.messages.insert(before.tick(), Message { ..message_by("ann"), shares: 1 })
  shares: MessageId? = each(some(1), some(2), none)
  edited = Message { ..message_by("ann"), text: "edited", shares }
  expect broken_rule_from(before, "ann", state => state.messages.put(3, edited))
    == if shares == 1 { "" } else { "a message keeps what it shares" }
}

test "people share only what they can read" {
  var before = sample()
  before.messages.insert(before.tick(), Message { ..message_by("ann"), place: plans })
  (by, original) = (each("bo", "root"), each(1, 2, 3, 4))  // public, deleted, private and unknown
  is_allowed = original == 1 or (original == 3 and by == "bo")
  expect broken_rule_from(before, by, state => {
    state.messages.insert(state.tick(), Message { ..message_by(by), shares: original })
    state.news.insert(("ann", general), Bookmark.blank())
  }) == if is_allowed { "" } else { "people share only what they can read" }
}
