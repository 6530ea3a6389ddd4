// Whom each message addresses, and why.
import ./follows
import ./markup
import ./name { Name }
import ./reach { Chain, reach }
import ./state { Mention, Message, MessageId, State }

// Returns the people whom this text addresses, each with the groups that lead to them. Nobody
// addresses themselves.
fn addressees(state: State, author: Name, text: Str) -> Map<Name, Chain> {
  var reached = reach(state.listings, markup.names_in(text))
  reached.retain((name, _) => name != author and state.people.has(name))
  reached
}

// Saves the mentions that a new message makes.
pub fn record(edit state: State, id: MessageId, message: Message) {
  for person, via in addressees(state, message.author, message.text) {
    state.mentions.insert((id, person), Mention { place: message.place, tick: id, via })
    follows.draw_in(edit state, person, message.place.thread_of(id), id)
  }
}
