// Whom each message addresses, and why.
import ./badges
import ./follows
import ./markup
import ./name { Name }
import ./reach { Chain, reach }
import ./state { Mention, Message, MessageId, State, Tick }

// Returns the people whom this message addresses, each with the groups that lead to them. Nobody
// addresses themselves.
fn addressees(state: State, message: Message) -> Map<Name, Chain> {
  text = message.text else return Map()
  var reached = reach(state.listings, markup.names_in(text))
  reached.retain((name, _) => name != message.author and state.people.has(name))
  reached
}

// Makes a message's mentions match its text, after it was posted, edited or deleted at `tick`.
// Someone who was already mentioned keeps their tick, so an edit doesn't alert them again.
pub fn update(edit state: State, id: MessageId, message: Message, tick: Tick) {
  addressed = addressees(state, message)
  thread = message.place.thread_of(id)
  for (_, person) in state.mentions.keys_in(:under(id)) {
    if addressed.has(person) { continue }
    state.mentions.remove((id, person))
    follows.release(edit state, person, thread)
  }

  for person, via in addressed {
    earlier = state.mentions.get((id, person))?.tick
    state.mentions.put((id, person), Mention { place: message.place, tick: earlier else tick, via })
    if earlier is none {
      follows.draw_in(edit state, person, thread, tick)
      badges.note_news(edit state, person, message.place)
    }
  }
}
