// Channels, which any member may create, read and write in.
import error
import ./follows
import ./name { Name }
import ./state { Channel, Place, State }

const max_channels_per_person = 1_000

pub fn create(edit state: State, creator: Name, name: Name) {
  if state.channels.has(name) { fail error.conflict("That name is taken.", code: "taken") }
  if state.channels.count_by(it => it.creator, creator) >= max_channels_per_person {
    fail error.conflict("You have created too many channels.", code: "too_many")
  }

  state.channels.insert(name, Channel { creator })
  follows.choose(edit state, creator, Place.of_channel(name))
}

test "a person may create 1,000 channels" {
  var state = State {}
  for i in 0..1_000 { create(edit state, "ann", "c{i}") }
  expect create(edit state, "ann", "extra") fails error.Error { code: "too_many", .. }
  expect create(edit state, "bo", "extra") succeeds
}
