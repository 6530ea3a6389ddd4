// What's unread, in the terms that the claims about badges use. None of this runs, and it reads the
// rows themselves, with no index and no code from badges.stet.
import ./name { Name }
import ./state { Mention, MentionKey, Message, MessageId, Place, State, Tick }
import ./state_spec { follow_of, is_inside }

pub spec fn mark(state: State, person: Name, place: Place) -> Tick {
  max(state.read_marks.row((person, place)) else 0, state.news.row((person, place))?.tick() else 0)
}

pub spec fn keeps_marks(state: State, before: State) -> Bool {
  every person: Name, place: Place { mark(state, person, place) == mark(before, person, place) }
}

// Someone else's message that's still there, and came after the person both followed this place
// and last read it.
pub spec fn is_unread(state: State, person: Name, place: Place, id: MessageId) -> Bool {
  state.messages.row(id) is some(message)
    and state.follows.row((place, person)) is some(follow)
    and message.place == place
    and message.text is not none
    and message.author != person
    and id > follow.since
    and id > mark(state, person, place)
}

// A mention of this person here, that began after they last read this place.
pub spec fn is_unread_mention(state: State, person: Name, place: Place, key: MentionKey) -> Bool {
  state.mentions.row(key) is some(mention)
    and key.1 == person
    and mention.place == place
    and mention.tick > mark(state, person, place)
}

// Whether this person's items in this place are read up to that tick, and all others are as before.
pub spec fn clears_just(
  state: State,
  before: State,
  person: Name,
  place: Place,
  through: Tick,
) -> Bool {
  (every reader: Name, spot: Place, id: MessageId {
    is_cleared = reader == person and spot == place and id <= through
    is_unread(state, reader, spot, id) == (is_unread(before, reader, spot, id) and not is_cleared)
  })
    and (every reader: Name, spot: Place, key: MentionKey {
      is_cleared =
        reader == person and spot == place and (state.mentions.row(key)?.tick else 0) <= through
      is_unread_mention(state, reader, spot, key)
        == (is_unread_mention(before, reader, spot, key) and not is_cleared)
    })
}

pub spec fn all_unread(state: State, person: Name, place: Place) -> SpecMap<MessageId, Message> {
  state.messages.contents().filter((id, _) => is_unread(state, person, place, id))
}

pub spec fn all_unread_mentions(
  state: State,
  person: Name,
  place: Place,
) -> SpecMap<MentionKey, Mention> {
  state.mentions.contents().filter((key, _) => is_unread_mention(state, person, place, key))
}

// The store counts no further than 2^50. That's far more messages than the team may post.
pub spec fn is_countable(state: State) -> Bool { state.messages.contents().size() <= 1 << 50 }

// Whether this place has anything for the person to read.
pub spec fn has_items(state: State, person: Name, place: Place) -> Bool {
  (any id: MessageId { is_unread(state, person, place, id) })
    or (any key: MentionKey { is_unread_mention(state, person, place, key) })
}

// Wherever someone has an item to read, `news` says so.
pub spec fn is_news_complete(state: State) -> Bool {
  (every person: Name, place: Place, id: MessageId {
    if is_unread(state, person, place, id) { state.news.row((person, place)) is not none }
  })
    and (every person: Name, place: Place, key: MentionKey {
      if is_unread_mention(state, person, place, key) {
        state.news.row((person, place)) is not none
      }
    })
}

// The messages that are unread in some of the places.
pub spec fn unread_in(state: State, person: Name, places: [Place]) -> SpecMap<MessageId, Message> {
  state.messages.contents().filter((id, message) => {
    places.has(message.place) and is_unread(state, person, message.place, id)
  })
}

pub spec fn unread_anywhere(state: State, person: Name) -> SpecMap<MessageId, Message> {
  state.messages.contents().filter((id, message) => {
    is_inside(state, message.place.channel, person) and is_unread(state, person, message.place, id)
  })
}

pub spec fn has_no_new_unread(state: State, before: State) -> Bool {
  every person: Name, place: Place, id: MessageId {
    if is_unread(state, person, place, id) { is_unread(before, person, place, id) }
  }
}

// Whether everyone follows what they did, and has the same items to read.
pub spec fn moves_no_badge(state: State, before: State) -> Bool {
  (every key: (Place, Name) { follow_of(state, key) == follow_of(before, key) })
    and (every person: Name, place: Place { has_same_items(state, before, person, place) })
}

// Whether someone has the same items to read in a place. An outsider has none.
pub spec fn has_same_items(state: State, before: State, person: Name, place: Place) -> Bool {
  (is_in, was_in) =
    (is_inside(state, place.channel, person), is_inside(before, place.channel, person))
  (every id: MessageId {
    (is_in and is_unread(state, person, place, id))
      == (was_in and is_unread(before, person, place, id))
  })
    and (every key: MentionKey {
      (is_in and is_unread_mention(state, person, place, key))
        == (was_in and is_unread_mention(before, person, place, key))
    })
}

// Whether a change to one message has left the others unread that were. It may only take its
// author, or someone whom it has stopped mentioning, out of its own thread.
pub spec fn spares_bystanders(state: State, before: State, id: MessageId) -> Bool {
  message = before.messages.row(id) else return false
  every person: Name, place: Place, other: MessageId {
    is_dropped =
      before.mentions.row((id, person)) is not none and state.mentions.row((id, person)) is none
    may_leave = place == message.place.thread_of(id) and (person == message.author or is_dropped)
    if other != id and not may_leave and is_unread(before, person, place, other) {
      is_unread(state, person, place, other)
    }
  }
}
