// How a client names a place: `general` is a channel, and `general:42` is the thread of its message
// 42. So the same routes serve both.
import error
import /src/channels
import /src/messages
import /src/name { Name }
import /src/state { MessageId, Place, State }
import /src/state_spec { is_inside }

pub data Address { channel: Name, thread: MessageId? }

pub Address is Shown {
  fn text(self) -> Text {
    if @thread is some(root) { "{@channel}:{root}" } else { @channel }
  }
}

pub Address is FromText {
  fn read(text: Str) -> Address? {
    (name, root) = text.cut(':')
    channel = try Name.of(name)
    digits = root else return Address { channel, thread: none }
    Address { channel, thread: try digits.to_int() }
  }
}

pub fn Address.of(place: Place) -> Address {
  claim result.channel == place.channel
    and (result.thread else 0) == place.root
    and result.thread != 0

  Address { channel: place.channel, thread: place.thread() }
}

// Fails with 404 if there's no such place, or the viewer is outside its channel. Any message in a
// channel has a thread, which may be empty, but a reply doesn't have one of its own.
pub fn Address.find(self, state: State, viewer: Name) -> Place {
  claim if succeeds {
    result.channel == @channel and is_inside(state, @channel, viewer)
  }

  _ = channels.find(state, viewer, @channel)
  channel = Place.of_channel(@channel)
  root = @thread else return channel
  if messages.find(state, viewer, root).place != channel { fail error.not_found() }
  channel.thread_of(root)
}
