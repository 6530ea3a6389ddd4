// Messages, in channels and in the side threads that hang from them.
import error
import ./follows
import ./mentions
import ./name { Name }
import ./state { Message, MessageId, MessageText, Place, State }

// A deleted message leaves a row behind, so those count too.
const max_posts_per_person = 1_000_000

pub fn post(
  edit state: State,
  author: Name,
  place: Place,
  text: MessageText,
  now: Moment,
) -> MessageId {
  count_post(edit state, author)
  id = state.tick()
  message = Message { place, author, text, posted_at: now }
  state.messages.insert(id, message)
  if place.thread() is none { follows.choose(edit state, author, place) }
  follows.draw_in(edit state, author, place.thread_of(id), id)
  mentions.record(edit state, id, message)
  id
}

fn count_post(edit state: State, author: Name) {
  var person = state.people.get(author) else panic("an author is on the team")
  if person.posts >= max_posts_per_person {
    fail error.conflict("You have posted too many messages.", code: "too_many")
  }

  person.posts += 1
  state.people.put(author, person)
}

pub fn find(state: State, id: MessageId) -> Message { error.found(state.messages.get(id)) }
