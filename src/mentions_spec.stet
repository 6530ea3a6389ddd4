// What a message's saved mentions have to be, in the terms that claims use. None of this runs.
import ./markup { names_in }
import ./name { Name }
import ./reach { Chain, reach }
import ./state { MentionKey, Mentions, MessageId, Place, State, Tick }
import ./state_spec { is_drawn_in }

// The names that count as mentions in a message. A deleted one has none.
pub spec fn names_of(state: State, id: MessageId) -> [Name] {
  if state.messages.row(id)?.text is some(text) { names_in(text) } else { [] }
}

// Whether this is the name of a person who didn't write the message.
pub spec fn is_other_person(state: State, id: MessageId, name: Name) -> Bool {
  state.people.row(name) is not none and state.messages.row(id)?.author != name
}

// The best chain by which some names in a message reach a person, through today's groups.
pub spec fn reason_today(state: State, id: MessageId, names: [Name], person: Name) -> Chain? {
  if is_other_person(state, id, person) { reach(state.listings, names).get(person) } else { none }
}

// Why a message that has just been written has to mention this person, or none if it mustn't.
pub spec fn due_reason(state: State, before: State, id: MessageId, person: Name) -> Chain? {
  names = names_of(state, id)
  best = reason_today(state, id, names, person)
  if before.messages.row(id) is none { return best }

  // An edit gives someone a mention only through a name that it adds.
  added = names.filter(name => not names_of(before, id).has(name))
  had = before.mentions.row((id, person))
    else return if reason_today(state, id, added, person) is none { none } else { best }

  // It takes one away only if no name reaches them, and the group that did is no longer named.
  if best is not none { return best }
  if had.via.first() is some(group) and names.has(group) { had.via } else { none }
}

// Whether a message mentions just those whom it has to, with those reasons, in its own place.
// Anyone whom it mentioned `before` has kept their tick, and the rest have the latest.
pub spec fn has_due_mentions(state: State, before: State, id: MessageId) -> Bool {
  message = state.messages.row(id) else return false
  every person: Name {
    if due_reason(state, before, id, person) is some(via) {
      state.mentions.row((id, person)) is some(mention)
        and mention.via == via
        and mention.place == message.place
        and mention.tick == (before.mentions.row((id, person))?.tick else state.last_tick)
    } else {
      state.mentions.row((id, person)) is none
    }
  }
}

// Whether each of a message's mentions is of another person, and goes back to a name in its text.
// One that a build with other markup saved may not, so this isn't part of `is_valid`.
pub spec fn has_named_reasons(state: State, id: MessageId) -> Bool {
  names = names_of(state, id)
  every person: Name {
    if state.mentions.row((id, person)) is some(mention) {
      is_other_person(state, id, person) and names.has(mention.via.first() else person)
    }
  }
}

pub spec fn has_same_names(state: State, before: State, id: MessageId) -> Bool {
  (names, earlier) = (names_of(state, id), names_of(before, id))
  every name: Name { names.has(name) == earlier.has(name) }
}

// Whether every other message has the mentions that it had, with the same reasons, places and
// ticks.
pub spec fn keeps_other_mentions(now: Mentions, before: Mentions, id: MessageId) -> Bool {
  every key: MentionKey { key.0 == id or identical(now.row(key), before.row(key)) }
}

// Whether those whom a message has begun to mention follow its thread, and nobody else's following
// has changed, except in that thread for those whom it has stopped mentioning.
pub spec fn follows_match_mentions(
  state: State,
  before: State,
  id: MessageId,
  thread: Place,
) -> Bool {
  every key: (Place, Name) {
    was_mentioned = before.mentions.row((id, key.1)) is not none
    is_mentioned = state.mentions.row((id, key.1)) is not none
    if key.0 != thread or was_mentioned == is_mentioned {
      state.follows.row(key) == before.follows.row(key)
    } else {
      was_mentioned or is_drawn_in(state.follows, before.follows, key)
    }
  }
}

pub spec fn is_untouched(state: State, before: State, id: MessageId) -> Bool {
  identical(state.messages.row(id), before.messages.row(id)) and every person: Name {
    identical(state.mentions.row((id, person)), before.mentions.row((id, person)))
  }
}
