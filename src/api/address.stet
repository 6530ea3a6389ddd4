// How a client names a place: `general` is a channel, and `general:42` is the thread of its message
// 42. So the same routes serve both.
import error
import /src/messages
import /src/name { Name }
import /src/state { MessageId, Place, State }

pub data Address { channel: Name, thread: MessageId? }

pub Address is Shown {
  fn text(self) -> Text {
    if @thread is some(root) { "{@channel}:{root}" } else { @channel }
  }
}

pub Address is FromText {
  fn read(text: Str) -> Address? {
    (name, root) = text.cut(':')
    channel = try Name.of(name)
    digits = root else return Address { channel, thread: none }
    Address { channel, thread: try digits.to_int() }
  }
}

pub fn Address.of(place: Place) -> Address {
  claim result.channel == place.channel
    and (result.thread else 0) == place.root
    and result.thread != 0

  Address { channel: place.channel, thread: place.thread() }
}

// Fails with 404 if there's no such place. Any message in a channel has a thread, which may be
// empty, but a reply doesn't have one of its own.
pub fn Address.find(self, state: State) -> Place {
  if not state.channels.has(@channel) { fail error.not_found() }
  channel = Place.of_channel(@channel)
  root = @thread else return channel
  if messages.find(state, root).place != channel { fail error.not_found() }
  channel.thread_of(root)
}
