// What a message's saved mentions have to be, in the terms that claims use. None of this runs.
import ./name { Name }
import ./reach { Chain }
import ./state { MentionKey, Mentions, MessageId, Place, State, Tick }
import ./state_spec { is_drawn_in }

// Whether a message mentions just the other people in `reached`, with those reasons, in its own
// place. Anyone whom it mentioned `before` has kept their tick, and the rest have this one.
pub spec fn mentions_just(
  state: State,
  id: MessageId,
  reached: Map<Name, Chain>,
  before: Mentions,
  tick: Tick,
) -> Bool {
  message = state.messages.row(id) else return false
  every person: Name {
    if reached.get(person) is some(via)
        and person != message.author
        and state.people.row(person) is not none {
      state.mentions.row((id, person)) is some(mention)
        and mention.via == via
        and mention.place == message.place
        and mention.tick == (before.row((id, person))?.tick else tick)
    } else {
      state.mentions.row((id, person)) is none
    }
  }
}

// Whether every other message has the mentions that it had, with the same reasons, places and
// ticks.
pub spec fn keeps_other_mentions(now: Mentions, before: Mentions, id: MessageId) -> Bool {
  every key: MentionKey { key.0 == id or identical(now.row(key), before.row(key)) }
}

// Whether those whom a message has begun to mention follow its thread, and nobody else's following
// has changed, except in that thread for those whom it has stopped mentioning.
pub spec fn follows_match_mentions(
  state: State,
  before: State,
  id: MessageId,
  thread: Place,
) -> Bool {
  every key: (Place, Name) {
    was_mentioned = before.mentions.row((id, key.1)) is not none
    is_mentioned = state.mentions.row((id, key.1)) is not none
    if key.0 != thread or was_mentioned == is_mentioned {
      state.follows.row(key) == before.follows.row(key)
    } else {
      was_mentioned or is_drawn_in(state.follows, before.follows, key)
    }
  }
}

pub spec fn is_untouched(state: State, before: State, id: MessageId) -> Bool {
  identical(state.messages.row(id), before.messages.row(id)) and every person: Name {
    identical(state.mentions.row((id, person)), before.mentions.row((id, person)))
  }
}
