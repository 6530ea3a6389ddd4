// What each person hasn't read. No count is stored, so none can drift: a badge counts a range of
// an index, and the list behind it walks that range.
part proofs/badges

import server/store
import ./badges_spec {
  all_unread, all_unread_mentions, has_items, is_countable, is_news_complete, is_unread,
  is_unread_mention, keeps_marks, mark, unread_anywhere, unread_in,
}
import ./inbox { Inbox, inbox, inboxes_differ }
import ./name { Name }
import ./read_marks { Bookmark, read_through }
import ./state { Mention, MentionKey, Message, MessageId, Place, State, Tick }
import ./state_spec { is_departed, is_inside, is_valid, keeps_news }

pub data Badge { unread: Int, mentions: Int }

pub fn Badge.is_zero(self) -> Bool { @unread == 0 and @mentions == 0 }

pub fn badge(state: State, person: Name, place: Place) -> Badge {
  claim if is_countable(state) { result.unread == all_unread(state, person, place).size() }

  // `first_unread_mentions` proves that this is the right range. Counting it is left to the store.
  claim result.mentions == unread_mentions(state, person, place).count()
  tested claim result.mentions == all_unread_mentions(state, person, place).size()

  Badge {
    unread: count_unread(state, person, place),
    mentions: unread_mentions(state, person, place).count(),
  }
}

// Whether the place has anything for them to read, given its count of unread messages. This looks
// for a mention instead of counting them, since a proof can follow that.
fn has_news(state: State, person: Name, place: Place, unread: Int) -> Bool {
  claim if unread == all_unread(state, person, place).size() {
    result == has_items(state, person, place)
  }

  if unread > 0 { return true }
  key = first_unread_mentions(state, person, place, 1).first() else return false
  prove is_unread_mention(state, person, place, key)
  true
}

// Returns each of this person's badges that isn't zero, with a channel before its threads.
pub fn all_badges(state: State, person: Name) -> List<(Place, Badge)> {
  claim every (place, found) in result { found == badge(state, person, place) }

  // It has each place where they have something to read, once, and no others. None is in a channel
  // that they're outside.
  spec listed = result.map(each_one => each_one.0)
  claim listed.all_distinct(place => place)
  claim if is_countable(state) and is_valid(state) {
    every place: Place {
      listed.has(place)
        == (is_inside(state, place.channel, person) and has_items(state, person, place))
    }
  }

  claim if is_countable(state) and is_valid(state) {
    result.sum(each_one => each_one.1.unread) == unread_anywhere(state, person).size()
  }

  badges = places_with_news(state, person)
    .map(place => (place, badge(state, person, place)))
    .filter(((place, found)) => has_news(state, person, place, found.unread))
  spec places = badges.map(each_one => each_one.0)
  prove places.all_distinct(place => place)
  prove if is_countable(state) {
    every (place, found) in badges {
      found.unread == all_unread(state, person, place).size() and has_items(state, person, place)
    }
  }

  prove if is_countable(state) and is_valid(state) {
    every place: Place {
      places.has(place)
        == (is_inside(state, place.channel, person) and has_items(state, person, place))
    }
  }

  proof unread_adds_up(state, person, places)
  prove if is_countable(state) {
    badges.sum(each_one => each_one.1.unread)
      == places.sum(place => all_unread(state, person, place).size())
  }

  prove if is_countable(state) and is_valid(state) {
    unread_in(state, person, places).size() == unread_anywhere(state, person).size()
  } by {
    sizes_add(
      unread_anywhere(state, person),
      unread_in(state, person, places),
      SpecMap<MessageId, Message>(),
    )
  }

  badges
}

fn places_with_news(state: State, person: Name) -> List<Place> {
  claim result.all_distinct(place => place)
  claim every place: Place {
    result.has(place)
      == (state.news.row((person, place)) is not none
        and not is_departed(state, place.channel, person))
  }

  keys = state.news.keys_in(:under(person))
  prove every key in keys { key.0 == person }
  keys.map(key => key.1).filter(place => not state.has_left(place.channel, person))
}

// Call this whenever someone gets an item to read, or `all_badges` won't look in that place.
pub fn note_news(edit state: State, person: Name, place: Place) {
  claim state.news.row((person, place)) is not none and keeps_news(state.news, old state.news)
  claim keeps_marks(state, old state)

  if not state.news.has((person, place)) { state.news.insert((person, place), Bookmark.blank()) }
}

// Call this whenever someone loses an item to read, or `all_badges` will go on looking there. It
// takes a badge that's now zero out of `news`.
pub fn tidy_news(edit state: State, person: Name, place: Place) {
  claim if is_countable(state) and is_news_complete(old state) { is_news_complete(state) }
  claim keeps_marks(state, old state)

  if not state.news.has((person, place)) { return }
  if has_news(state, person, place, count_unread(state, person, place)) { return }
  read_marks.remove_news_and_keep_mark(edit state, person, place)
}

// Other people's messages after this tick are unread. None are, if they don't follow the place.
fn unread_after(state: State, person: Name, place: Place) -> Tick? {
  follow = try state.follows.get((place, person))
  max(follow.since, read_through(state, person, place))
}

fn count_unread(state: State, person: Name, place: Place) -> Int {
  claim if is_countable(state) { result == all_unread(state, person, place).size() }

  after = unread_after(state, person, place) else {
    proof sizes_add(
      SpecMap<MessageId, Message>(),
      SpecMap<MessageId, Message>(),
      all_unread(state, person, place),
    )
    return 0
  }

  everyones = state.messages.all_with_key(it => it.live, place).after(after)
  own = state.messages.all_with_key(it => it.live_by_author, (place, person)).after(after)
  proof sizes_add(everyones.plan.rows, own.plan.rows, all_unread(state, person, place))
  proof sizes_add(
    state.messages.contents(),
    everyones.plan.rows,
    state.messages.contents().filter((id, _) => not everyones.plan.rows.has(id)),
  )
  everyones.count() - own.count()
}

// The messages behind a badge's `unread`, oldest first.
pub fn unread_page(
  state: State,
  person: Name,
  place: Place,
  cursor: Str,
  limit: Int,
) -> store.Page<(MessageId, Message)> {
  claim if succeeds {
    every item in result.items { is_unread(state, person, place, item.0) }
  }

  rows = unread_and_own(state, person, place) else return store.Page {}
  rows.page(cursor, limit, (id, message) => if message.author == person {
    none
  } else {
    (id, message)
  })
}

type MessageRows = store.Iter<MessageId, Message, store.InMemory, store.ByIndex<MessageId>>

// The rows that `unread_page` goes through, or none if they don't follow the place.
fn unread_and_own(state: State, person: Name, place: Place) -> MessageRows? {
  // Apart from their own messages, it has each unread message once, and no others.
  claim if result is some(rows) {
    rows.plan.is_exact and not rows.plan.is_limited and not rows.has_started
  }

  claim every id: MessageId {
    is_unread(state, person, place, id)
      == (result is some(rows)
        and rows.plan.rows.get(id) is some(message)
        and message.author != person)
  }

  state.messages.all_with_key(it => it.live, place).after(try unread_after(state, person, place))
}

pub type MentionRows = store.Iter<MentionKey, Mention, store.InMemory, store.ByIndex<(Inbox, Tick)>>

// The mentions behind a badge's `mentions`, oldest first.
pub fn unread_mentions(state: State, person: Name, place: Place) -> MentionRows {
  theirs = inbox(person, place)
  rows = state.mentions.all_by(it => it.by_inbox).under(theirs)
  rows.after((theirs, read_through(state, person, place)))
}

// The first keys of the range that's counted and listed. The store tells a proof which keys such a
// range has, but not what its `count` or a `page` of it is.
fn first_unread_mentions(
  state: State,
  person: Name,
  place: Place,
  limit: Size,
) -> List<MentionKey> {
  // The range has nothing but unread mentions, and misses none.
  claim every key in result { is_unread_mention(state, person, place, key) }
  claim every key: MentionKey {
    if result.size < limit and is_unread_mention(state, person, place, key) { result.has(key) }
  }

  keys = unread_mentions(state, person, place).limit(limit).keys()
  prove every key in keys {
    state.mentions.row(key) is some(mention)
      and inbox(key.1, mention.place) == inbox(person, place)
      and mention.tick > mark(state, person, place)
  }

  prove every key in keys { is_unread_mention(state, person, place, key) } by {
    if state.mentions.row(key) is some(mention) {
      inboxes_differ(key.1, mention.place, person, place)
    }
  }

  keys
}

pub fn is_mention_read(state: State, person: Name, mention: Mention) -> Bool {
  claim result == (mention.tick <= mark(state, person, mention.place))

  mention.tick <= read_through(state, person, mention.place)
}
