// Whom each message addresses, and why.
import server/store
import ./badges
import ./badges_spec { keeps_marks }
import ./channels
import ./follows
import ./markup { names_in }
import ./mentions_spec {
  are_same_names, can_mention, follows_match_mentions, keeps_other_mentions, lasting_reason,
  mention_in, mentions_stem_from, reason_after_edit,
}
import ./name { Name }
import ./reach { Chain, reach }
import ./state { Mention, MentionKey, Mentions, MessageId, MessageText, Place, State, Tick }
import ./state_spec {
  follows_only_from, has_no_outsiders, is_drawn_in, is_inside, keeps_news, mention_of,
}

// Returns the people whom these names reach today, each with the groups that lead to them. Nobody
// addresses themselves, or anyone outside the channel.
pub fn addressees(state: State, author: Name, channel: Name, names: [Name]) -> Map<Name, Chain> {
  claim every person: Name {
    result.get(person)
      == if can_mention(state, author, channel, person) {
        reach(state.listings, names).get(person)
      } else {
        none
      }
  }

  claim every person, via in result { names.has(via.first() else person) }

  found = state.channels.get(channel) else panic("a message has a channel")
  var reached = reach(state.listings, names)
  reached.retain((name, _) => {
    name != author and state.people.has(name) and channels.admits(state, channel, found, name)
  })

  reached
}

// Returns whom a message addresses, once an edit has put `names` in place of its `earlier` ones.
// The groups may have changed since those were looked up, and that alone mustn't add or drop
// anyone.
pub fn addressees_after_edit(
  state: State,
  id: MessageId,
  author: Name,
  channel: Name,
  earlier: [Name],
  names: [Name],
) -> Map<Name, Chain> {
  claim every person: Name {
    result.get(person) == reason_after_edit(
      mention_in(state, channel, (id, person)),
      names,
      addressees(state, author, channel, names).get(person),
      reach(state.listings, added_names(earlier, names)).has(person),
    )
  }

  claim every person, via in result {
    names.has(via.first() else person)
      and is_inside(state, channel, person)
      and (can_mention(state, author, channel, person)
        or state.mentions.row((id, person)) is not none)
  }

  claim if are_same_names(earlier, names)
      and mentions_stem_from(state, id, earlier)
      and state.mentions.row((id, author)) is none {
    every person: Name {
      result.has(person) == (mention_in(state, channel, (id, person)) is not none)
    }
  }

  by_added = reach(state.listings, added_names(earlier, names))
  prove if are_same_names(earlier, names) {
    every person: Name { not by_added.has(person) }
  }

  var addressed = addressees(state, author, channel, names)
  spec today = addressed
  addressed.retain((person, _) => by_added.has(person) or state.mentions.has((id, person)))

  // Those whom no name reaches today stay for as long as the group that did is named.
  spec reached = addressed
  named = Set.of(names)
  keys = state.mentions.keys_in(:under(id))
  for done, (_, person) in keys {
    invariant every other: Name {
      addressed.get(other)
        == if keys[..done].has((id, other))
            and mention_in(state, channel, (id, other)) is some(had) {
              reached.get(other) else lasting_reason(had, names)
            } else {
              reached.get(other)
            }
    }

    if addressed.has(person) or not channels.is_open_to(state, channel, person) { continue }
    mention = state.mentions.get((id, person)) else panic("a key has a row")
    if mention.via.first() is some(group) and named.has(group) { addressed[person] = mention.via }
  }

  prove every person: Name {
    addressed.get(person) == match mention_in(state, channel, (id, person)) {
      none => reached.get(person)
      some(had) => today.get(person) else lasting_reason(had, names)
    }
  }

  addressed
}

// Returns how many people the names in this text reach today who are outside the channel.
pub fn count_left_out(state: State, channel: Name, text: MessageText) -> Int {
  proved require state.channels.row(channel) is not none
  claim if names_in(text) returns names and reach(state.listings, names) returns reached {
    result == reached.keys().count(name => {
      state.people.row(name) is not none and not is_inside(state, channel, name)
    })
  }

  found = state.channels.get(channel) else panic("a message has a channel")
  if channels.admits_everyone(found) { return 0 }  // This saves a walk through the groups.
  reach(state.listings, names_in(text)).keys().count(name => {
    state.people.has(name) and not channels.admits(state, channel, found, name)
  })
}

pub fn added_names(earlier: [Name], names: [Name]) -> List<Name> {
  claim every name: Name {
    result.has(name) == (names.has(name) and not earlier.has(name))
  }

  named_before = Set.of(earlier)
  names.filter(name => not named_before.has(name))
}

// Has a message mention just those who are addressed, after it was posted, edited or deleted at
// `tick`. Returns those whom it no longer mentions.
pub fn update(
  edit state: State,
  id: MessageId,
  place: Place,
  addressed: Map<Name, Chain>,
  tick: Tick,
) -> List<Name> {
  claim every person: Name {
    state.mentions.row((id, person))?.via == addressed.get(person)
  }

  claim every person: Name {
    if state.mentions.row((id, person)) is some(mention) {
      mention.place == place
        and mention.tick == ((old state).mentions.row((id, person))?.tick else tick)
    }
  }

  claim keeps_other_mentions(state.mentions, old state.mentions, id)

  // Whoever it newly mentions has news here, and nobody starts to follow from an earlier tick.
  claim every person: Name {
    if state.mentions.row((id, person)) is not none
        and (old state).mentions.row((id, person)) is none {
      state.news.row((person, place)) is not none
    }
  }

  claim keeps_news(state.news, old state.news) and keeps_marks(state, old state)
  claim follows_only_from(state.follows, old state.follows, tick - 1)
  claim follows_match_mentions(state, old state, id, place.thread_of(id))

  thread = place.thread_of(id)
  dropped = remove_others(edit state.mentions, id, addressed)
  added = save(edit state.mentions, id, addressed, place, tick)
  for person in dropped {
    invariant every key: (Place, Name) {
      (key.0 == thread and dropped.has(key.1))
        or state.follows.row(key) == (old state).follows.row(key)
    }

    follows.release(edit state, person, thread)
  }

  for done, person in added {
    invariant every key: (Place, Name) {
      if key.0 == thread and added[..done].has(key.1) {
        is_drawn_in(state.follows, old state.follows, key)
      } else {
        (key.0 == thread and dropped.has(key.1))
          or state.follows.row(key) == (old state).follows.row(key)
      }
    }

    follows.draw_in(edit state, person, thread, tick)
    badges.note_news(edit state, person, place)
  }

  dropped
}

// Removes this message's mentions of those who aren't addressed, and returns their names.
fn remove_others(
  edit mentions: Mentions,
  id: MessageId,
  addressed: Map<Name, Chain>,
) -> List<Name> {
  claim every person: Name {
    mentions.row((id, person))
      == if addressed.has(person) { (old mentions).row((id, person)) } else { none }
  }

  claim keeps_other_mentions(mentions, old mentions, id)
  claim every person in result {
    (old mentions).row((id, person)) is not none and not addressed.has(person)
  }

  keys = mentions.keys_in(:under(id))
  prove every person: Name {
    if mentions.row((id, person)) is not none { keys.has((id, person)) }
  }

  dropped = keys.map(key => key.1).filter(person => not addressed.has(person))
  prove every person: Name {
    if mentions.row((id, person)) is not none and not addressed.has(person) { dropped.has(person) }
  }

  for done, person in dropped {
    invariant every other: Name {
      mentions.row((id, other))
        == if dropped[..done].has(other) { none } else { (old mentions).row((id, other)) }
    }

    mentions.remove((id, person))
  }

  dropped
}

// Saves a mention of everyone who's addressed, and returns the names that are new.
fn save(
  edit mentions: Mentions,
  id: MessageId,
  addressed: Map<Name, Chain>,
  place: Place,
  tick: Tick,
) -> List<Name> {
  claim every person: Name {
    was = (old mentions).row((id, person))
    now = mentions.row((id, person))
    if addressed.get(person) is some(via) {
      now?.via == via and now?.place == place and now?.tick == (was?.tick else tick)
    } else {
      now == was
    }
  }

  claim keeps_other_mentions(mentions, old mentions, id)
  claim every person: Name {
    result.has(person) == (addressed.has(person) and (old mentions).row((id, person)) is none)
  }

  var added = List<Name>()
  for person, via in addressed {
    // Someone who was already mentioned keeps their tick, so that an edit doesn't alert them again.
    earlier = mentions.get((id, person))?.tick
    mentions.put((id, person), Mention { place, tick: earlier else tick, via })
    if earlier is none { added.push(person) }
  }

  added
}

// How many people a message in this channel mentions.
pub fn count(state: State, id: MessageId, channel: Name) -> Int {
  departed = state.departures.keys_in(:under(channel))
  state.mentions.count_under(id) - departed.count(((_, person)) => state.mentions.has((id, person)))
}

// Whom a message mentions, by the alphabet.
pub fn page_in_message(
  state: State,
  id: MessageId,
  cursor: Str,
  limit: Int,
) -> store.Page<(MentionKey, Mention)> {
  claim if succeeds and has_no_outsiders(state) {
    every (key, mention) in result.items { mention_of(state, key) == mention }
  }

  state.mentions.all().under(id).page(cursor, limit, (key, mention) => shown(state, key, mention))
}

// The mentions of a person, newest first.
pub fn page_of_person(
  state: State,
  person: Name,
  cursor: Str,
  limit: Int,
) -> store.Page<(MentionKey, Mention)> {
  claim if succeeds and has_no_outsiders(state) {
    every (key, mention) in result.items { mention_of(state, key) == mention }
  }

  rows = state.mentions.all_by(it => it.by_person).under(person).reversed()
  rows.page(cursor, limit, (key, mention) => shown(state, key, mention))
}

fn shown(state: State, key: MentionKey, mention: Mention) -> (MentionKey, Mention)? {
  if state.has_left(mention.place.channel, key.1) { none } else { (key, mention) }
}
