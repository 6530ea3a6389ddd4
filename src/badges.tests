import ./channels
import ./messages
import ./people

test "a deleted thread leaves nothing for /badges to look through" {
  var state = State {}
  for name in ["ann", "bo"] { people.add(edit state, name, "id-{name}") }
  channels.create(edit state, "ann", "a")
  now = Moment.epoch()
  channel = Place.of_channel("a")
  root = messages.post(edit state, "bo", channel, "@ann", now)
  reply = messages.post(edit state, "bo", channel.thread_of(root), "hi", now)
  expect state.news.size() == 2

  for id in [root, reply] { messages.delete(edit state, "bo", id) }
  expect state.news.size() == 0
}
