// What's true of the saved data between changes. `State.rules` has every route prove that it keeps
// this true, so the claims about badges may start from it. None of this runs.
import ./badges_spec { is_news_complete, mark }
import ./name { Name }
import ./state { Follow, Follows, Mention, MentionKey, MessageId, News, Place, State, Tick }

pub spec fn is_valid(state: State) -> Bool {
  has_no_future_ticks(state)
    and has_no_stray_mentions(state)
    and has_no_outsiders(state)
    and is_news_complete(state)
}

pub proof fn new_state_is_valid() { claim is_valid(State {}) }

// So whatever happens next comes after every read mark, and after every follow began.
pub spec fn has_no_future_ticks(state: State) -> Bool {
  state.last_tick >= 0
    and (every id: MessageId { state.messages.row(id) is none or id <= state.last_tick })
    and (every person: Name, place: Place { mark(state, person, place) <= state.last_tick })
    and (every key: (Place, Name) { (state.follows.row(key)?.since else 0) <= state.last_tick })
}

// Each mention is in the place of a message that's still there, and isn't of its author.
pub spec fn has_no_stray_mentions(state: State) -> Bool {
  every key: MentionKey {
    if state.mentions.row(key) is some(mention) {
      state.messages.row(key.0) is some(message)
        and message.text is not none
        and message.place == mention.place
        and message.author != key.1
    }
  }
}

// Whether this channel exists for this person: it's public, or they're one of its members.
pub spec fn is_inside(state: State, channel: Name, person: Name) -> Bool {
  state.channels.row(channel) is some(found)
    and (not found.is_private or state.memberships.row((channel, person)) is not none)
}

// Whether this message is still there, in a channel that exists for this person.
pub spec fn can_read(state: State, person: Name, id: MessageId) -> Bool {
  state.messages.row(id) is some(message)
    and message.text is not none
    and is_inside(state, message.place.channel, person)
}

pub spec fn is_member(state: State, channel: Name, person: Name) -> Bool {
  state.channels.row(channel)?.is_private == true
    and state.memberships.row((channel, person)) is not none
}

pub spec fn is_departed(state: State, channel: Name, person: Name) -> Bool {
  state.departures.row((channel, person)) is not none
}

// Every follow and mention is of someone inside its channel, or is waiting to be swept. Nobody is
// both inside and waiting for that.
pub spec fn has_no_outsiders(state: State) -> Bool {
  (every key: (Place, Name) {
    state.follows.row(key) is none or is_accounted_for(state, key.0.channel, key.1)
  })
    and (every key: MentionKey {
      if state.mentions.row(key) is some(mention) {
        is_accounted_for(state, mention.place.channel, key.1)
      }
    })
    and (every key: (Name, Name) {
      if state.departures.row(key) is not none {
        state.channels.row(key.0)?.is_private == true and state.memberships.row(key) is none
      }
    })
}

spec fn is_accounted_for(state: State, channel: Name, person: Name) -> Bool {
  is_inside(state, channel, person) or is_departed(state, channel, person)
}

// How someone follows a place. An outsider doesn't, whatever is still to be swept.
pub spec fn follow_of(state: State, key: (Place, Name)) -> Follow? {
  if is_inside(state, key.0.channel, key.1) { state.follows.row(key) } else { none }
}

// How a message mentions someone. It doesn't mention an outsider, whatever is still to be swept.
pub spec fn mention_of(state: State, key: MentionKey) -> Mention? {
  mention = try state.mentions.row(key)
  if is_inside(state, mention.place.channel, key.1) { mention } else { none }
}

// Whether everyone who follows a place either did so `before`, from the same tick, or does so from
// this one.
pub spec fn follows_only_from(now: Follows, before: Follows, since: Tick) -> Bool {
  every key: (Place, Name) {
    if now.row(key) is some(follow) {
      follow.since == since or follow.since == before.row(key)?.since
    }
  }
}

// Whether this person follows this place, and does so just as `before` if they did then.
pub spec fn is_drawn_in(now: Follows, before: Follows, key: (Place, Name)) -> Bool {
  now.row(key) is not none and (before.row(key) is none or now.row(key) == before.row(key))
}

pub spec fn keeps_news(now: News, before: News) -> Bool {
  every key: (Name, Place) { before.row(key) is none or now.row(key) is not none }
}
