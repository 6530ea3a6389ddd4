// Who follows which channels and threads. Only a follower has unread messages in a place.
import ./name { Name }
import ./state { Follow, Place, State, Tick }

// Follows a place until they say otherwise. If they already do, what's unread stays unread.
pub fn choose(edit state: State, person: Name, place: Place) {
  since = state.follows.get((place, person))?.since else state.last_tick
  state.follows.put((place, person), Follow { since, is_chosen: true })
}

pub fn stop(edit state: State, person: Name, place: Place) { state.follows.remove((place, person)) }

// Has someone follow a thread because they wrote or were mentioned in it at `tick`. A reply that
// draws them in is itself unread.
pub fn draw_in(edit state: State, person: Name, thread: Place, tick: Tick) {
  if state.follows.has((thread, person)) { return }
  state.follows.insert((thread, person), Follow { since: tick - 1, is_chosen: false })
}
