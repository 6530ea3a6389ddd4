// What each person hasn't read. No count is stored, so none can drift: a badge counts a range of
// an index, and the list behind it walks that range.
import error
import server/store
import ./name { Name }
import ./state { Mention, MentionKey, Message, MessageId, Place, State, Tick }

pub data Badge { unread: Int, mentions: Int }

pub fn Badge.is_zero(self) -> Bool { @unread == 0 and @mentions == 0 }

pub fn badge(state: State, person: Name, place: Place) -> Badge {
  Badge {
    unread: count_unread(state, person, place),
    mentions: unread_mentions(state, person, place).count(),
  }
}

// Returns each of this person's badges that isn't zero, with a channel before its threads.
pub fn all_badges(state: State, person: Name) -> List<(Place, Badge)> {
  state.news.keys_in(:under(person))
    .map(((_, place)) => (place, badge(state, person, place)))
    .filter(((_, found)) => not found.is_zero())
}

// Call this whenever someone gets an item to read, or `all_badges` won't look in that place.
pub fn note_news(edit state: State, person: Name, place: Place) {
  if not state.news.has((person, place)) { state.news.insert((person, place), ()) }
}

// Marks what had happened in this place by `through` as read. A mark never moves back, so a slow
// device can't undo what another has read.
pub fn mark_read(edit state: State, person: Name, place: Place, through: Tick) {
  if not 0 <= through <= state.last_tick {
    fail error.bad_request("`through` hasn't happened yet, or is negative.")
  }

  if through > read_through(state, person, place) { state.read_marks.put((person, place), through) }
  if badge(state, person, place).is_zero() { state.news.remove((person, place)) }
}

fn read_through(state: State, person: Name, place: Place) -> Tick {
  state.read_marks.get((person, place)) else 0
}

// Other people's messages after this tick are unread. None are, if they don't follow the place.
fn unread_after(state: State, person: Name, place: Place) -> Tick? {
  follow = try state.follows.get((place, person))
  max(follow.since, read_through(state, person, place))
}

fn count_unread(state: State, person: Name, place: Place) -> Int {
  // The store counts no further than 2^50.
  claim if state.messages.contents().size() <= 1 << 50 {
    result == unread_messages(state, person, place).size()
  }

  after = unread_after(state, person, place) else {
    proof sizes_add(
      SpecMap<MessageId, Message>(),
      SpecMap<MessageId, Message>(),
      unread_messages(state, person, place),
    )
    return 0
  }

  everyones = state.messages.all_with_key(it => it.live, place).after(after)
  own = state.messages.all_with_key(it => it.live_by_author, (place, person)).after(after)
  proof sizes_add(everyones.plan.rows, own.plan.rows, unread_messages(state, person, place))
  proof sizes_add(
    state.messages.contents(),
    everyones.plan.rows,
    state.messages.contents().filter((id, _) => not everyones.plan.rows.has(id)),
  )
  everyones.count() - own.count()
}

// The messages behind a badge's `unread`, oldest first.
pub fn unread_page(
  state: State,
  person: Name,
  place: Place,
  cursor: Str,
  limit: Int,
) -> store.Page<(MessageId, Message)> {
  claim if succeeds {
    every item in result.items { unread_messages(state, person, place).has(item.0) }
  }

  after = unread_after(state, person, place) else return store.Page {}
  rows = state.messages.all_with_key(it => it.live, place).after(after)
  prove every id: MessageId {
    if rows.plan.rows.get(id) is some(message) and message.author != person {
      unread_messages(state, person, place).has(id)
    }
  }

  rows.page(cursor, limit, (id, message) => if message.author == person {
    none
  } else {
    (id, message)
  })
}

pub type MentionRows =
  store.Iter<MentionKey, Mention, store.InMemory, store.ByIndex<(Name, Place, Tick)>>

// The mentions behind a badge's `mentions`, oldest first.
pub fn unread_mentions(state: State, person: Name, place: Place) -> MentionRows {
  rows = state.mentions.all_by(it => it.by_place).under((person, place))
  rows.after((person, place, read_through(state, person, place)))
}

pub fn is_mention_read(state: State, person: Name, mention: Mention) -> Bool {
  mention.tick <= read_through(state, person, mention.place)
}

// What's unread, by a look at every message: those by other people that are still there, and came
// after the person both followed this place and last read it.
spec fn unread_messages(state: State, person: Name, place: Place) -> SpecMap<MessageId, Message> {
  state.messages.contents().filter((id, message) => {
    state.follows.row((place, person)) is some(follow)
      and message.place == place
      and message.text is not none
      and message.author != person
      and id > follow.since
      and id > (state.read_marks.row((person, place)) else 0)
  })
}

// If each key of `whole` is in just one of the two parts, their sizes add up to its own.
proof fn sizes_add<K: Key, V>(whole: SpecMap<K, V>, left: SpecMap<K, V>, right: SpecMap<K, V>) {
  require every key: K {
    Int(whole.has(key)) == Int(left.has(key)) + Int(right.has(key))
  }

  claim whole.size() == left.size() + right.size()
  decreases whole.size()

  if whole.keys().first() is some(key) {
    sizes_add(whole.without(key), left.without(key), right.without(key))
  }
}
