// Messages, in channels and in the side threads that hang from them.
import error
import ./badges
import ./follows
import ./mentions
import ./name { Name }
import ./state { Message, MessageId, MessageText, Place, State }

// A deleted message leaves a row behind, so those count too.
const max_posts_per_person = 1_000_000

pub fn post(
  edit state: State,
  author: Name,
  place: Place,
  text: MessageText,
  now: Moment,
) -> MessageId {
  count_post(edit state, author)
  id = state.tick()
  message = Message { place, author, text, posted_at: now }
  state.messages.insert(id, message)
  if place.thread() is none { follows.choose(edit state, author, place) }
  follows.draw_in(edit state, author, place.thread_of(id), id)
  mentions.update(edit state, id, message, id)
  for (_, follower) in state.follows.keys_in(:under(place)) {
    if follower != author { badges.note_news(edit state, follower, place) }
  }

  id
}

fn count_post(edit state: State, author: Name) {
  var person = state.people.get(author) else panic("an author is on the team")
  if person.posts >= max_posts_per_person {
    fail error.conflict("You have posted too many messages.", code: "too_many")
  }

  person.posts += 1
  state.people.put(author, person)
}

// Replaces a message's text. Its names are looked up afresh, in the groups as they are now.
pub fn rewrite(edit state: State, editor: Name, id: MessageId, text: MessageText, now: Moment) {
  original = find_own(state, editor, id)
  if original.text is none {
    fail error.conflict("That message was deleted.", code: "deleted")
  }

  replace_message(edit state, id, Message { ..original, text, edited_at: now })
}

pub fn delete(edit state: State, editor: Name, id: MessageId) {
  original = find_own(state, editor, id)
  if original.text is none { return }
  replace_message(edit state, id, Message { ..original, text: none })
  follows.release(edit state, editor, original.place.thread_of(id))
}

fn replace_message(edit state: State, id: MessageId, message: Message) {
  tick = state.tick()
  state.messages.put(id, message)
  mentions.update(edit state, id, message, tick)
}

fn find_own(state: State, editor: Name, id: MessageId) -> Message {
  message = find(state, id)
  if message.author != editor {
    fail error.forbidden("Only its author can change a message.", code: "not_author")
  }

  message
}

pub fn find(state: State, id: MessageId) -> Message { error.found(state.messages.get(id)) }
