// Whom each message addresses, and why.
import ./badges
import ./follows
import ./markup
import ./mentions_spec { follows_match_mentions, keeps_other_mentions }
import ./name { Name }
import ./reach { Chain, reach }
import ./state { Mention, Mentions, Message, MessageId, Place, State, Tick }
import ./state_spec { follows_only_from, is_drawn_in, keeps_news }

// Returns the people whom this message addresses, each with the groups that lead to them. Nobody
// addresses themselves.
fn addressees(state: State, message: Message) -> Map<Name, Chain> {
  claim if message.text is some(text) {
    every person: Name {
      is_other_person = person != message.author and state.people.row(person) is not none
      result.get(person)
        == if is_other_person {
          reach(state.listings, markup.names_in(text)).get(person)
        } else {
          none
        }
    }
  } else {
    result.is_empty()
  }

  text = message.text else return Map()
  var reached = reach(state.listings, markup.names_in(text))
  reached.retain((name, _) => name != message.author and state.people.has(name))
  reached
}

// Makes a message's mentions match its text, after it was posted, edited or deleted at `tick`.
// Returns those whom it no longer mentions.
pub fn update(edit state: State, id: MessageId, message: Message, tick: Tick) -> List<Name> {
  // What's saved is exactly whom the message addresses now, with those reasons.
  claim every person: Name {
    state.mentions.row((id, person))?.via == addressees(old state, message).get(person)
  }

  claim every person: Name {
    if state.mentions.row((id, person)) is some(mention) {
      mention.place == message.place
        and mention.tick == ((old state).mentions.row((id, person))?.tick else tick)
    }
  }

  claim keeps_other_mentions(state.mentions, old state.mentions, id)

  // Whoever it newly mentions has news here, and nobody starts to follow from an earlier tick.
  claim every person: Name {
    if state.mentions.row((id, person)) is not none
        and (old state).mentions.row((id, person)) is none {
      state.news.row((person, message.place)) is not none
    }
  }

  claim keeps_news(state.news, old state.news)
  claim follows_only_from(state.follows, old state.follows, tick - 1)
  claim follows_match_mentions(state, old state, id, message.place.thread_of(id))

  addressed = addressees(state, message)
  thread = message.place.thread_of(id)
  dropped = remove_others(edit state.mentions, id, addressed)
  added = save(edit state.mentions, id, addressed, message.place, tick)
  for person in dropped {
    invariant follows_only_from(state.follows, old state.follows, tick - 1)
    invariant every key: (Place, Name) {
      (key.0 == thread and dropped.has(key.1))
        or state.follows.row(key) == (old state).follows.row(key)
    }

    follows.release(edit state, person, thread)
  }

  for done, person in added {
    invariant follows_only_from(state.follows, old state.follows, tick - 1)
    invariant keeps_news(state.news, old state.news)
    invariant every i in 0..done { state.news.row((added[i], message.place)) is not none }
    invariant every key: (Place, Name) {
      if key.0 == thread and added[..done].has(key.1) {
        is_drawn_in(state.follows, old state.follows, key)
      } else {
        (key.0 == thread and dropped.has(key.1))
          or state.follows.row(key) == (old state).follows.row(key)
      }
    }

    follows.draw_in(edit state, person, thread, tick)
    badges.note_news(edit state, person, message.place)
  }

  dropped
}

// Removes this message's mentions of those who aren't addressed, and returns their names.
fn remove_others(
  edit mentions: Mentions,
  id: MessageId,
  addressed: Map<Name, Chain>,
) -> List<Name> {
  claim every person: Name {
    mentions.row((id, person))
      == if addressed.has(person) { (old mentions).row((id, person)) } else { none }
  }

  claim keeps_other_mentions(mentions, old mentions, id)
  claim every person in result {
    (old mentions).row((id, person)) is not none and not addressed.has(person)
  }

  keys = mentions.keys_in(:under(id))
  prove every person: Name {
    if mentions.row((id, person)) is not none { keys.has((id, person)) }
  }

  dropped = keys.map(key => key.1).filter(person => not addressed.has(person))
  prove every person: Name {
    if mentions.row((id, person)) is not none and not addressed.has(person) { dropped.has(person) }
  }

  for done, person in dropped {
    invariant every other: Name {
      mentions.row((id, other))
        == if dropped[..done].has(other) { none } else { (old mentions).row((id, other)) }
    }

    mentions.remove((id, person))
  }

  dropped
}

// Saves a mention of everyone who's addressed, and returns the names that are new.
fn save(
  edit mentions: Mentions,
  id: MessageId,
  addressed: Map<Name, Chain>,
  place: Place,
  tick: Tick,
) -> List<Name> {
  claim every person: Name {
    was = (old mentions).row((id, person))
    now = mentions.row((id, person))
    if addressed.get(person) is some(via) {
      now?.via == via and now?.place == place and now?.tick == (was?.tick else tick)
    } else {
      now == was
    }
  }

  claim keeps_other_mentions(mentions, old mentions, id)
  claim every person: Name {
    result.has(person) == (addressed.has(person) and (old mentions).row((id, person)) is none)
  }

  var added = List<Name>()
  for person, via in addressed {
    // Someone who was already mentioned keeps their tick, so that an edit doesn't alert them again.
    earlier = mentions.get((id, person))?.tick
    mentions.put((id, person), Mention { place, tick: earlier else tick, via })
    if earlier is none { added.push(person) }
  }

  added
}
