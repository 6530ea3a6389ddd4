// What a message's saved mentions have to be, in the terms that claims use. None of this runs.
import ./name { Name }
import ./reach { Chain }
import ./state { Mention, MentionKey, Mentions, MessageId, Place, State, Tick }
import ./state_spec { is_departed, is_drawn_in, is_inside }

// Whether this is the name of another person, who is inside the channel.
pub spec fn can_mention(state: State, author: Name, channel: Name, name: Name) -> Bool {
  name != author and state.people.row(name) is not none and is_inside(state, channel, name)
}

// Whether a new message mentions just those in `reached` whom it can, with those reasons.
pub spec fn mentions_fit_post(
  state: State,
  before: State,
  id: MessageId,
  reached: Map<Name, Chain>,
) -> Bool {
  message = state.messages.row(id) else return false
  every person: Name {
    is_eligible = can_mention(state, message.author, message.place.channel, person)
    reason = if is_eligible { reached.get(person) } else { none }
    is_saved(state, before, (id, person), message.place, reason)
  }
}

// Whether an edited message mentions just those whom it has to, with the right reasons. `names` are
// those in its new text. Today they reach `by_all`, and the ones that it adds reach `by_added`.
pub spec fn mentions_fit_edit(
  state: State,
  before: State,
  id: MessageId,
  names: [Name],
  by_all: Map<Name, Chain>,
  by_added: Map<Name, Chain>,
) -> Bool {
  message = state.messages.row(id) else return false
  every person: Name {
    is_eligible = can_mention(state, message.author, message.place.channel, person)
    best = if is_eligible { by_all.get(person) } else { none }
    had = mention_in(before, message.place.channel, (id, person))
    reason = reason_after_edit(had, names, best, by_added.has(person))
    is_saved(state, before, (id, person), message.place, reason)
  }
}

// A mention in this channel, unless it's of someone who has been removed.
pub spec fn mention_in(state: State, channel: Name, key: MentionKey) -> Mention? {
  if is_inside(state, channel, key.1) { state.mentions.row(key) } else { none }
}

// Why someone is mentioned after an edit, or none if they aren't. `best` is how its names reach
// them today.
pub spec fn reason_after_edit(
  had: Mention?,
  names: [Name],
  best: Chain?,
  is_reached_by_added: Bool,
) -> Chain? {
  opaque
  match had {
    none => if is_reached_by_added { best } else { none }
    some(mention) => best else lasting_reason(mention, names)
  }
}

// A mention's own reason, if the group that begins it is among these names.
pub spec fn lasting_reason(mention: Mention, names: [Name]) -> Chain? {
  if mention.via.first() is some(group) and names.has(group) { mention.via } else { none }
}

// Whether a mention is saved in this place with this reason, or is absent if there's no reason. One
// that was there `before` has kept its tick, and a new one has the latest.
pub spec fn is_saved(
  state: State,
  before: State,
  key: MentionKey,
  place: Place,
  reason: Chain?,
) -> Bool {
  via = reason else return state.mentions.row(key) is none
  state.mentions.row(key) is some(mention)
    and mention.via == via
    and mention.place == place
    and mention.tick == (before.mentions.row(key)?.tick else state.last_tick)
}

// Whether each of a message's mentions is of a person, and goes back to one of these names. That's
// so of the names in its text, unless it was saved by a build whose markup differed.
pub spec fn mentions_stem_from(state: State, id: MessageId, names: [Name]) -> Bool {
  every person: Name {
    if state.mentions.row((id, person)) is some(mention) {
      state.people.row(person) is not none and names.has(mention.via.first() else person)
    }
  }
}

pub spec fn are_same_names(earlier: [Name], names: [Name]) -> Bool {
  every name: Name { earlier.has(name) == names.has(name) }
}

// Whether every other message has the mentions that it had, with the same reasons, places and
// ticks.
pub spec fn keeps_other_mentions(now: Mentions, before: Mentions, id: MessageId) -> Bool {
  every key: MentionKey { key.0 == id or identical(now.row(key), before.row(key)) }
}

// Whether those whom a message has begun to mention follow its thread, and nobody else's following
// has changed, except in that thread for those whom it has stopped mentioning.
pub spec fn follows_match_mentions(
  state: State,
  before: State,
  id: MessageId,
  thread: Place,
) -> Bool {
  every key: (Place, Name) {
    was_mentioned = before.mentions.row((id, key.1)) is not none
    is_mentioned = state.mentions.row((id, key.1)) is not none
    if key.0 != thread or was_mentioned == is_mentioned {
      state.follows.row(key) == before.follows.row(key)
    } else {
      was_mentioned or is_drawn_in(state.follows, before.follows, key)
    }
  }
}

// Whether a message is as it was, and so are its mentions, but for sweeping away those of people
// who have left its channel.
pub spec fn is_untouched(state: State, before: State, id: MessageId) -> Bool {
  identical(state.messages.row(id), before.messages.row(id)) and every person: Name {
    (now, was) = (state.mentions.row((id, person)), before.mentions.row((id, person)))
    identical(now, was)
      or (now is none
        and was is some(mention)
        and is_departed(before, mention.place.channel, person))
  }
}
