import ./state { Person }

test "a person may post a million messages" {
  var state = State {}
  state.people.insert("ann", Person { account: "a", posts: 999_999 })
  channels.create(edit state, "ann", "general")
  place = Place.of_channel("general")
  expect post(edit state, "ann", place, "a", Moment.epoch()) succeeds
  expect post(edit state, "ann", place, "b", Moment.epoch()) fails error.Error {
    code: "too_many",
    ..,
  }

  expect post(edit state, "ann", place, "b", Moment.epoch(), shares: 1) fails error.Error {
    code: "too_many",
    ..,
  }
}
