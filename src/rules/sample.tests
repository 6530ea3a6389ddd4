// Helpers for the tests in this folder, which break each rule on purpose. The routes never do, so
// nothing else would notice if a rule were weakened or removed.
import server/saved_state
import /src/name { Name }
import /src/read_marks { Bookmark }
import /src/state { admin_role, Channel, Follow, Group, Mention, Message, Person, Place, State }

pub const a_group = Group { created_at: Moment.epoch() }

pub const general = Place.of_channel("general")
pub const plans = Place.of_channel("plans")

pub fn message_by(author: Name) -> Message {
  Message { place: general, author, text: "hello", posted_at: Moment.epoch() }
}

pub const deleted = Message { ..message_by("ann"), text: none }

pub fn sample() -> State {
  var state = State {}
  for name in ["ann", "bo", "root"] { state.people.insert(name, Person { account: "id-{name}" }) }
  state.groups.insert("eng", a_group)
  state.listings.insert(("eng", "ann"), :person)
  for name in ["general", "other"] { state.channels.insert(name, Channel { creator: "ann" }) }
  state.channels.insert("plans", Channel { creator: "ann", is_private: true })
  for name in ["ann", "bo"] { state.memberships.insert(("plans", name), ()) }
  state.messages.insert(state.tick(), message_by("ann"))
  state.messages.insert(state.tick(), deleted)
  state.mentions.insert((1, "root"), Mention { place: general, tick: 1, via: [] })
  for name in ["bo", "root"] { state.news.insert((name, general), Bookmark.blank()) }
  state.follows.insert((general, "ann"), Follow { since: 0, is_chosen: true })
  state.read_marks.insert(("ann", general), 1)
  state
}

// The sample, in which Bo follows plans and general, and is mentioned in each (3 and 4). Then
// someone has been removed from plans, and not yet swept.
pub fn left_by(removed: Name) -> State {
  var state = sample()
  for place in [plans, general] {
    id = state.tick()
    state.messages.insert(id, Message { ..message_by("ann"), place })
    state.mentions.insert((id, "bo"), Mention { place, tick: id, via: [] })
    state.follows.insert((place, "bo"), Follow { since: id, is_chosen: true })
  }

  state.memberships.remove(("plans", removed))
  state.departures.insert(("plans", removed), Moment.epoch())
  state
}

// Returns the rule that this edit of the sample breaks, or "" if it breaks none.
pub fn broken_rule(by: Str, make_edit: fn(edit State)) -> Text {
  broken_rule_from(sample(), by, make_edit)
}

pub fn broken_rule_from(before: State, by: Str, make_edit: fn(edit State)) -> Text {
  role = if by == "root" { admin_role } else { 0 }
  var after = copy before, tx = saved_state.fake_tx("id-{by}", Moment.epoch(), role)
  make_edit(edit after)
  saved_state.run_rules(before, after, edit tx)
  tx.broken_rule.map(rule => "{rule.text()}") else ""
}
