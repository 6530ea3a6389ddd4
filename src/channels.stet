// Channels, which anyone on the team may create. A public one is open to them all, and a private
// one exists only for its members.
import error
import server/store
import ./follows
import ./name { Name }
import ./state { Channel, Place, State }
import ./state_spec { is_inside, is_valid }

const max_channels_per_person = 1_000

pub fn create(edit state: State, creator: Name, name: Name, is_private: Bool = false) {
  claim if succeeds {
    state.channels.row(name) == Channel { creator, is_private } and is_inside(state, name, creator)
  }

  claim if succeeds and is_valid(old state) { is_valid(state) }

  if state.channels.has(name) { fail error.conflict("That name is taken.", code: "taken") }
  if state.channels.count_by(it => it.creator, creator) >= max_channels_per_person {
    fail error.conflict("You have created too many channels.", code: "too_many")
  }

  state.channels.insert(name, Channel { creator, is_private })
  if is_private { state.memberships.put((name, creator), ()) }
  follows.choose(edit state, creator, Place.of_channel(name))
}

// The one rule on who is inside a channel. It takes the channel's row, so that a caller who asks
// about thousands of people only looks that up once.
pub fn admits(state: State, name: Name, channel: Channel, person: Name) -> Bool {
  claim if state.channels.row(name) == channel { result == is_inside(state, name, person) }

  admits_everyone(channel) or state.memberships.has((name, person))
}

pub fn admits_everyone(channel: Channel) -> Bool { not channel.is_private }

pub fn is_open_to(state: State, name: Name, person: Name) -> Bool {
  claim result == is_inside(state, name, person)

  state.channels.get(name) is some(channel) and admits(state, name, channel, person)
}

// Fails for an outsider just as it does if there's no such channel.
pub fn find(state: State, viewer: Name, name: Name) -> Channel {
  claim succeeds == is_inside(state, name, viewer)
  claim if succeeds { state.channels.row(name) == result }

  if not is_open_to(state, name, viewer) { fail error.not_found() }
  state.channels.get(name) else panic("an open channel exists")
}

// The channels that a person is inside, by the alphabet.
pub fn page_open_to(state: State, person: Name, cursor: Str, limit: Int) -> store.Page<Name> {
  state.channels.all().page<Name>(cursor, limit, (name, channel) => {
    if admits(state, name, channel, person) { name } else { none }
  })
}

test "a person may create 1,000 channels" {
  var state = State {}
  for i in 0..1_000 { create(edit state, "ann", "c{i}") }
  expect create(edit state, "ann", "extra") fails error.Error { code: "too_many", .. }
  expect create(edit state, "bo", "extra") succeeds
}
