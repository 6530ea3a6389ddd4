// Sweeps away the follows, mentions and news that people leave behind in a private channel. There's
// no quota on those, and other writers wait for a change, so a removal only records a departure.
// The rows count for nothing from then on, and go a batch at a time. Until they've all gone, the
// person can't be added back, or the rows would count again. sweeper.stet runs the sweeps.
import error
import ./badges
import ./badges_spec { is_countable, is_news_complete, keeps_marks, moves_no_badge }
import ./inbox { Inbox, inbox, inboxes_are_together, inboxes_in }
import ./name { Name }
import ./reach { reach }
import ./state { Follows, MentionKey, Mentions, Place, State }
import ./state_spec { is_departed, is_valid }

// The first sweep waits a little, so that tests of the routes meet rows that haven't been swept.
const sweep_delay = 1s

// The most rows that one sweep takes from each table.
const batch_size = 1_000

// Records that someone has been removed from a channel, and asks for their first sweep.
pub fn record(edit state: State, channel: Name, person: Name, now: Moment) {
  state.departures.put((channel, person), now + sweep_delay)
}

// Those whom this name reaches, who have left the channel and haven't been swept yet.
pub fn returning(state: State, channel: Name, who: Name) -> List<Name> {
  claim every person: Name {
    result.has(person)
      == (reach(state.listings, [who]).has(person) and is_departed(state, channel, person))
  }

  if state.departures.count_under(channel) == 0 { return [] }
  reach(state.listings, [who]).keys().filter(person => state.has_left(channel, person))
}

// Fails with the code `unswept` if this name reaches anyone who can't be added back yet.
pub fn check_swept(state: State, channel: Name, who: Name) {
  claim succeeds == every person: Name {
    not (reach(state.listings, [who]).has(person) and is_departed(state, channel, person))
  }

  if not returning(state, channel, who).is_empty() {
    fail error.conflict("An earlier membership is still being cleared away.", code: "unswept")
  }
}

// Removes some of what's left of this person in this channel, and their departure once that's all.
pub fn sweep(edit state: State, channel: Name, person: Name, limit: Size = batch_size) {
  claim keeps_follows(state, old state) and only_removes(state, old state)
  claim keeps_marks(state, old state)
  claim if is_countable(state) and is_valid(old state) { is_valid(state) }
  claim if is_valid(old state) { moves_no_badge(state, old state) }

  due = state.departures.get((channel, person)) else return
  state.departures.put((channel, person), due + 1ms)  // A new time asks for another sweep.

  // News comes last, since a place has to be listed there for as long as it has an item.
  if sweep_follows(edit state.follows, channel, person, limit)
      and sweep_mentions(edit state.mentions, channel, person, limit)
      and sweep_news(edit state, channel, person, limit) {
    state.departures.remove((channel, person))
  }
}

// This, `sweep_mentions` and `sweep_news` return true if they've left none.
fn sweep_follows(edit follows: Follows, channel: Name, person: Name, limit: Size) -> Bool {
  claim every key: (Place, Name) {
    if key.0.channel == channel and key.1 == person {
      follows.row(key) is none or (not result and follows.row(key) == (old follows).row(key))
    } else {
      follows.row(key) == (old follows).row(key)
    }
  }

  keys = follows.all_with_key(it => it.by_person, (person, channel)).limit(limit).keys()
  for done, key in keys {
    invariant every other: (Place, Name) {
      follows.row(other) == if keys[..done].has(other) { none } else { (old follows).row(other) }
    }

    follows.remove(key)
  }

  keys.size < limit
}

fn sweep_mentions(edit mentions: Mentions, channel: Name, person: Name, limit: Size) -> Bool {
  claim every key: MentionKey {
    was = (old mentions).row(key)
    if was?.place.channel == channel and key.1 == person {
      mentions.row(key) is none or (not result and identical(mentions.row(key), was))
    } else {
      identical(mentions.row(key), was)
    }
  }

  (first, end) = inboxes_in(person, channel)
  keys = keys_between(mentions, first, end, limit)
  prove every key: MentionKey {
    if mentions.row(key) is some(mention) {
      (first <= inbox(key.1, mention.place) < end)
        == (key.1 == person and mention.place.channel == channel)
    }
  } by {
    if mentions.row(key) is some(mention) {
      inboxes_are_together(person, channel, key.1, mention.place)
    }
  }

  for done, key in keys {
    invariant every other: MentionKey {
      identical(
        mentions.row(other),
        if keys[..done].has(other) { none } else { (old mentions).row(other) },
      )
    }

    mentions.remove(key)
  }

  keys.size < limit
}

fn keys_between(mentions: Mentions, first: Inbox, end: Inbox, limit: Size) -> List<MentionKey> {
  claim every key in result {
    mentions.row(key) is some(mention) and first <= inbox(key.1, mention.place) < end
  }

  claim every key: MentionKey {
    if result.size < limit
        and mentions.row(key) is some(mention)
        and first <= inbox(key.1, mention.place) < end {
      result.has(key)
    }
  }

  mentions.all_by(it => it.by_inbox).from(first).before(end).limit(limit).keys()
}

fn sweep_news(edit state: State, channel: Name, person: Name, limit: Size) -> Bool {
  claim if is_countable(state) and is_news_complete(old state) { is_news_complete(state) }
  claim keeps_marks(state, old state)

  (first, last) = (Place.of_channel(channel), Place { channel, root: state.last_tick })
  keys = state.news.all().from((person, first)).through((person, last)).limit(limit).keys()
  for (_, place) in keys { badges.tidy_news(edit state, person, place) }
  keys.size < limit
}

// Whether the only follows that have changed are those of people who had left, and they've gone.
spec fn keeps_follows(state: State, before: State) -> Bool {
  every key: (Place, Name) {
    state.follows.row(key) == before.follows.row(key)
      or (state.follows.row(key) is none and is_departed(before, key.0.channel, key.1))
  }
}

// Whether no mention or departure is new, and the only mentions that have gone are of people who
// had left.
spec fn only_removes(state: State, before: State) -> Bool {
  (every key: MentionKey {
    identical(state.mentions.row(key), before.mentions.row(key))
      or (state.mentions.row(key) is none
        and before.mentions.row(key) is some(mention)
        and is_departed(before, mention.place.channel, key.1))
  })
    and (every key: (Name, Name) {
      state.departures.row(key) is none or before.departures.row(key) is not none
    })
}
