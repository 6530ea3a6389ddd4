// Messages, in channels and in the side threads that hang from them.
import error
import ./badges
import ./badges_spec {
  has_no_new_unread, is_countable, is_news_complete, is_unread, is_unread_mention, keeps_marks,
  moves_no_badge, spares_bystanders,
}
import ./channels
import ./follows
import ./markup { names_in }
import ./mentions { added_names }
import ./mentions_spec {
  are_same_names, follows_match_mentions, is_saved, keeps_other_mentions, mentions_fit_edit,
  mentions_fit_post, mentions_stem_from,
}
import ./name { Name }
import ./reach { Chain, reach }
import ./state { Message, MessageId, MessageText, Place, State }
import ./state_spec { can_read, is_inside, is_valid, keeps_news }

// A deleted message leaves a row behind, so those count too.
const max_posts_per_person = 1_000_000

pub fn post(
  edit state: State,
  author: Name,
  place: Place,
  text: MessageText,
  now: Moment,
  shares: MessageId? = none,
) -> MessageId {
  proved require is_inside(state, place.channel, author)

  // It's saved as it was written, under the next tick, and mentions whom its names reach.
  claim if succeeds {
    result == old state.last_tick + 1
      and state.last_tick == result
      and state.messages.row(result) == Message { place, author, text, posted_at: now, shares }
      and mentions_fit_post(state, old state, result, reach(state.listings, names_in(text)))
      and mentions_stem_from(state, result, names_in(text))
  }

  claim if succeeds {
    state.messages.differs_only_at(old state.messages, result)
      and keeps_other_mentions(state.mentions, old state.mentions, result)
  }

  // Nobody misses it: it's unread for everyone else who now follows this place, and so is each
  // mention.
  claim if succeeds and is_valid(old state) {
    every person: Name {
      is_follower = state.follows.row((place, person)) is not none
      is_unread(state, person, place, result) == (is_follower and person != author)
        and is_unread_mention(state, person, place, (result, person))
          == (state.mentions.row((result, person)) is not none)
    }
  }

  // Its author follows its place and its thread, and those whom it mentions follow its thread.
  // Nobody else starts to follow anything, and nobody stops.
  claim if succeeds and is_valid(old state) {
    every key: (Place, Name) {
      is_involved = key.1 == author or state.mentions.row((result, key.1)) is not none
      (state.follows.row(key) is not none)
        == ((old state).follows.row(key) is not none
          or key == (place, author)
          or (key.0 == place.thread_of(result) and is_involved))
    }
  }

  // No other message becomes read or unread, even for its author.
  claim if succeeds and is_valid(old state) {
    every person: Name, spot: Place, other: MessageId {
      other == result
        or is_unread(state, person, spot, other) == is_unread(old state, person, spot, other)
    }
  }

  // Only the author's quota can refuse it, or an original that they can't read.
  claim fails
    == (((old state).people.row(author)?.posts else 0) >= 1_000_000
      or (shares is some(original) and not can_read(old state, author, original)))
  claim if fails { identical(state, old state) }

  claim keeps_marks(state, old state)
  claim if succeeds and is_valid(old state) { is_valid(state) }

  if shares is some(original) and find(state, author, original).text is none { fail was_deleted() }
  count_post(edit state, author)
  id = state.tick()
  message = Message { place, author, text, posted_at: now, shares }
  state.messages.insert(id, message)
  if place.thread() is none { follows.choose(edit state, author, place) }
  follows.draw_in(edit state, author, place.thread_of(id), id)
  addressed = mentions.addressees(state, author, place.channel, names_in(text))
  _ = mentions.update(edit state, id, place, addressed, id)
  tell_followers(edit state, place, author)
  id
}

fn tell_followers(edit state: State, place: Place, author: Name) {
  claim keeps_news(state.news, old state.news) and keeps_marks(state, old state)
  claim every person: Name {
    if person != author and state.follows.row((place, person)) is not none {
      state.news.row((person, place)) is not none
    }
  }

  keys = state.follows.keys_in(:under(place))
  for done, (_, follower) in keys {
    invariant keeps_news(state.news, old state.news) and keeps_marks(state, old state)
    invariant every i in 0..done {
      keys[i].1 == author or state.news.row((keys[i].1, place)) is not none
    }

    if follower != author { badges.note_news(edit state, follower, place) }
  }
}

fn count_post(edit state: State, author: Name) {
  var person = state.people.get(author) else panic("an author is on the team")
  if person.posts >= max_posts_per_person {
    fail error.conflict("You have posted too many messages.", code: "too_many")
  }

  person.posts += 1
  state.people.put(author, person)
}

// Replaces a message's text. Only a name that this adds can alert anyone.
pub fn rewrite(edit state: State, editor: Name, id: MessageId, text: MessageText, now: Moment) {
  // Its author can edit it until it's deleted, while they're inside its channel. Nobody else can.
  claim succeeds
    == ((old state).messages.row(id) is some(was)
      and was.author == editor
      and was.text is not none
      and is_inside(old state, was.place.channel, editor))
  claim if fails { identical(state, old state) }

  claim if succeeds {
    state.last_tick == old state.last_tick + 1
      and (old state).messages.row(id) is some(was)
      and state.messages.row(id) == Message { ..was, text, edited_at: now }
  }

  claim if succeeds and (old state).messages.row(id)?.text is some(earlier) {
    mentions_fit_edit(
      state,
      old state,
      id,
      names_in(text),
      reach(state.listings, names_in(text)),
      reach(state.listings, added_names(names_in(earlier), names_in(text))),
    )
  }

  claim if succeeds {
    state.messages.differs_only_at(old state.messages, id)
      and keeps_other_mentions(state.mentions, old state.mentions, id)
  }

  // A post's mentions all go back to names in its text, and an edit keeps that so.
  claim if succeeds
      and (old state).messages.row(id)?.text is some(earlier)
      and mentions_stem_from(old state, id, names_in(earlier)) {
    mentions_stem_from(state, id, names_in(text))
  }

  // So nobody notices an edit that adds no name and drops none, whatever has become of the groups.
  claim if succeeds
      and is_valid(old state)
      and (old state).messages.row(id)?.text is some(earlier)
      and mentions_stem_from(old state, id, names_in(earlier))
      and are_same_names(names_in(earlier), names_in(text)) {
    moves_no_badge(state, old state)
  }

  // It alerts those whom it adds and nobody else, and makes no message unread.
  claim if succeeds and is_valid(old state) and state.messages.row(id) is some(message) {
    every person: Name {
      key = (id, person)
      is_unread_mention(state, person, message.place, key)
        == (state.mentions.row(key) is not none
          and ((old state).mentions.row(key) is none
            or is_unread_mention(old state, person, message.place, key)))
    }
  }

  claim if succeeds and state.messages.row(id) is some(message) {
    follows_match_mentions(state, old state, id, message.place.thread_of(id))
  }

  claim if succeeds and is_valid(old state) { has_no_new_unread(state, old state) }
  claim if succeeds { spares_bystanders(state, old state, id) }
  claim keeps_marks(state, old state)
  claim if succeeds and is_countable(state) and is_valid(old state) { is_valid(state) }

  original = find_own(state, editor, id)
  earlier = original.text else fail was_deleted()
  channel = original.place.channel
  addressed =
    mentions.addressees_after_edit(state, id, editor, channel, names_in(earlier), names_in(text))
  replace_message(edit state, id, Message { ..original, text, edited_at: now }, addressed)

  // This names the parts of the claim on mentions, which makes its proof much quicker.
  spec names = names_in(text)
  spec by_added = reach(old state.listings, added_names(names_in(earlier), names))
  prove mentions_fit_edit(state, old state, id, names, reach(old state.listings, names), by_added)

  // With the same names, everyone inside the channel keeps their mention, and so their following.
  prove if is_valid(old state)
      and mentions_stem_from(old state, id, names_in(earlier))
      and are_same_names(names_in(earlier), names) {
    every person: Name {
      if (old state).messages.row(id) is some(was)
          and is_inside(old state, was.place.channel, person) {
        (state.mentions.row((id, person)) is none)
          == ((old state).mentions.row((id, person)) is none)
      }
    }
  }
}

pub fn delete(edit state: State, editor: Name, id: MessageId) {
  // Its author can delete it while they're inside its channel, and nobody else can. A second time
  // changes nothing.
  spec was = old state.messages.row(id)
  claim succeeds
    == (was is some(own)
      and own.author == editor
      and is_inside(old state, own.place.channel, editor))
  claim if fails or was?.text is none { identical(state, old state) }

  claim if succeeds and was is some(message) and message.text is not none {
    state.last_tick == old state.last_tick + 1
      and state.messages.row(id) == Message { ..message, text: none }
      and state.messages.differs_only_at(old state.messages, id)
      and keeps_other_mentions(state.mentions, old state.mentions, id)
      and every person: Name { state.mentions.row((id, person)) is none }
  }

  claim if succeeds and is_valid(old state) { has_no_new_unread(state, old state) }
  claim if succeeds { spares_bystanders(state, old state, id) }
  claim keeps_marks(state, old state)
  claim if succeeds and is_countable(state) and is_valid(old state) { is_valid(state) }

  original = find_own(state, editor, id)
  if original.text is none { return }
  replace_message(edit state, id, Message { ..original, text: none }, Map())
  followers = state.follows.keys_in(:under(original.place)).map(key => key.1)
  tidy_news_of(edit state, followers, original.place)

  thread = original.place.thread_of(id)
  follows.release(edit state, editor, thread)
  badges.tidy_news(edit state, editor, thread)
}

fn replace_message(
  edit state: State,
  id: MessageId,
  message: Message,
  addressed: Map<Name, Chain>,
) {
  proved require state.messages.row(id) is some(original)
    and original.text is not none
    and original.place == message.place
    and original.author == message.author
  proved require if is_valid(state) { not addressed.has(message.author) }
  proved require if is_valid(state) {
    every person, _ in addressed { is_inside(state, message.place.channel, person) }
  }

  proved require message.text is not none or addressed.is_empty()
  claim every person: Name {
    is_saved(state, old state, (id, person), message.place, addressed.get(person))
  }

  claim state.last_tick == old state.last_tick + 1 and state.messages.row(id) == message
  claim state.messages.differs_only_at(old state.messages, id)
  claim keeps_other_mentions(state.mentions, old state.mentions, id)
  claim follows_match_mentions(state, old state, id, message.place.thread_of(id))
  claim keeps_marks(state, old state)
  claim if is_valid(old state) { has_no_new_unread(state, old state) }
  claim if is_countable(state) and is_valid(old state) { is_valid(state) }

  tick = state.tick()
  state.messages.put(id, message)
  dropped = mentions.update(edit state, id, message.place, addressed, tick)
  prove if is_valid(old state) { is_news_complete(state) }
  tidy_news_of(edit state, dropped, message.place)

  // Losing a mention in a thread's first message may take them out of the thread too.
  if message.place.thread() is none {
    tidy_news_of(edit state, dropped, message.place.thread_of(id))
  }
}

fn tidy_news_of(edit state: State, people: [Name], place: Place) {
  claim if is_countable(state) and is_news_complete(old state) { is_news_complete(state) }
  claim keeps_marks(state, old state)

  for person in people { badges.tidy_news(edit state, person, place) }
}

fn was_deleted() -> error.Error { error.conflict("That message was deleted.", code: "deleted") }

fn find_own(state: State, editor: Name, id: MessageId) -> Message {
  message = find(state, editor, id)
  if message.author != editor {
    fail error.forbidden("Only its author can change a message.", code: "not_author")
  }

  message
}

// Fails for someone outside its channel just as it does if there's no such message.
pub fn find(state: State, viewer: Name, id: MessageId) -> Message {
  claim succeeds
    == (state.messages.row(id) is some(found) and is_inside(state, found.place.channel, viewer))
  claim if succeeds { state.messages.row(id) == result }

  message = error.found(state.messages.get(id))
  _ = channels.find(state, viewer, message.place.channel)
  message
}
