// Who follows which channels and threads. Only a follower has unread messages in a place.
import server/store
import ./badges
import ./badges_spec { is_countable, keeps_marks }
import ./inbox { inbox }
import ./name { Name }
import ./state { Follow, Place, State, Tick }
import ./state_spec {
  follow_of, follows_only_from, has_no_outsiders, is_drawn_in, is_inside, is_valid,
}

// Follows a place until they say otherwise. If they already do, what's unread stays unread.
pub fn choose(edit state: State, person: Name, place: Place) {
  claim state.follows.row((place, person)) is some(follow)
    and follow.is_chosen
    and follow.since == ((old state).follows.row((place, person))?.since else state.last_tick)
  claim state.follows.differs_only_at(old state.follows, (place, person))
  claim if is_valid(old state) and is_inside(state, place.channel, person) { is_valid(state) }

  since = state.follows.get((place, person))?.since else state.last_tick
  state.follows.put((place, person), Follow { since, is_chosen: true })
}

pub fn stop(edit state: State, person: Name, place: Place) {
  claim state.follows.row((place, person)) is none
  claim state.follows.differs_only_at(old state.follows, (place, person))
  claim keeps_marks(state, old state)
  claim if is_countable(state) and is_valid(old state) { is_valid(state) }

  state.follows.remove((place, person))
  badges.tidy_news(edit state, person, place)
}

// Has someone follow a thread because they wrote or were mentioned in it at `tick`. A reply that
// draws them in is itself unread.
pub fn draw_in(edit state: State, person: Name, thread: Place, tick: Tick) {
  claim is_drawn_in(state.follows, old state.follows, (thread, person))
  claim state.follows.differs_only_at(old state.follows, (thread, person))
  claim follows_only_from(state.follows, old state.follows, tick - 1)

  if state.follows.has((thread, person)) { return }
  state.follows.insert((thread, person), Follow { since: tick - 1, is_chosen: false })
}

// Takes someone out of a thread if all that drew them in has been edited away or deleted.
pub fn release(edit state: State, person: Name, thread: Place) {
  claim every key: (Place, Name) {
    state.follows.row(key) is none or state.follows.row(key) == (old state).follows.row(key)
  }

  follow = state.follows.get((thread, person)) else return
  if follow.is_chosen or is_involved(state, person, thread, follow.since) { return }
  state.follows.remove((thread, person))
}

// Whether they have a message or a mention in this thread, from after the tick `since`. Anything
// earlier was there when they chose to leave, so it doesn't hold them.
fn is_involved(state: State, person: Name, thread: Place, since: Tick) -> Bool {
  root = state.messages.get(thread.root) else panic("a thread has a first message")
  replies = state.messages.all_with_key(it => it.live_by_author, (thread, person))
  theirs = inbox(person, thread)
  mentions = state.mentions.all_by(it => it.by_inbox).under(theirs)
  (root.author == person and root.text is not none and thread.root > since)
    or (state.mentions.get((thread.root, person)) is some(mention) and mention.tick > since)
    or replies.after(since).count() > 0
    or mentions.after((theirs, since)).count() > 0
}

// Who follows a place, by the alphabet.
pub fn page_of_followers(state: State, place: Place, cursor: Str, limit: Int) -> store.Page<Name> {
  claim if succeeds and has_no_outsiders(state) {
    every person in result.items { follow_of(state, (place, person)) is not none }
  }

  state.follows.all().under(place).page<Name>(cursor, limit, ((_, person), _) => {
    if state.has_left(place.channel, person) { none } else { person }
  })
}

// The places that a person follows, with a channel before its threads.
pub fn page_of_places(
  state: State,
  person: Name,
  cursor: Str,
  limit: Int,
) -> store.Page<(Place, Name)> {
  claim if succeeds and has_no_outsiders(state) {
    every key in result.items { follow_of(state, key) is not none }
  }

  rows = state.follows.all_by(it => it.by_person).under(person)
  rows.page(cursor, limit, (key, _) => if state.has_left(key.0.channel, key.1) {
    none
  } else {
    key
  })
}
