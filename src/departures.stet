// Sweeps away the follows, mentions and news that people leave behind in a private channel. There's
// no quota on those, and other writers wait for a change, so a removal only notes that they've
// left.
import ./badges_spec { moves_no_badge }
import ./name { Name }
import ./state { inboxes_in, MentionKey, Place, State }
import ./state_spec { is_departed, is_valid }

// The most rows that one sweep takes from each table.
const batch_size = 1_000

// Removes some of what's left of this person in this channel, and their departure once that's all.
pub fn sweep(edit state: State, channel: Name, person: Name, limit: Size = batch_size) {
  claim only_sweeps(state, old state)
  claim if is_valid(old state) { is_valid(state) and moves_no_badge(state, old state) }

  due = state.departures.get((channel, person)) else return
  state.departures.put((channel, person), due + 1ms)  // A new time asks for another sweep.
  first = Place { channel, root: Int.min_value() }
  last = Place { channel, root: Int.max_value() }

  followed = state.follows.all_with_key(it => it.by_person, person).from(first).through(last)
  follows = followed.limit(limit).keys()
  for key in follows { state.follows.remove(key) }

  inboxes = state.mentions.all_by(it => it.by_inbox).with_prefix(inboxes_in(person, channel))
  mentions = inboxes.limit(limit).keys()
  for key in mentions { state.mentions.remove(key) }

  // A place stays in `news` for as long as it may have an item.
  if follows.size >= limit or mentions.size >= limit { return }
  news = state.news.all().from((person, first)).through((person, last)).limit(limit).keys()
  for key in news { state.news.remove(key) }
  if news.size < limit { state.departures.remove((channel, person)) }
}

// Whether all that has gone is follows and mentions of those who had left their channels.
pub spec fn only_sweeps(state: State, before: State) -> Bool {
  (every key: (Place, Name) {
    state.follows.row(key) == before.follows.row(key)
      or (state.follows.row(key) is none and is_departed(before, key.0.channel, key.1))
  })
    and (every key: MentionKey {
      identical(state.mentions.row(key), before.mentions.row(key))
        or (state.mentions.row(key) is none
          and before.mentions.row(key) is some(mention)
          and is_departed(before, mention.place.channel, key.1))
    })
    and (every key: (Name, Name) {
      state.departures.row(key) is none or before.departures.row(key) is not none
    })
}
