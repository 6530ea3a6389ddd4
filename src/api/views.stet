// What clients are sent. These are apart from the stored rows, so that a field that's added to a
// row isn't sent by accident.
import json { Json }
import /src/name { Name }
import /src/state { Message, MessageId, State }
import ./address { Address }

pub data MessageView {
  id: MessageId,
  place: Address,
  author: Name,
  text: Text,
  posted_at: Moment,
  replies: Int,
}

pub MessageView is Json { writes_null = true }

pub fn MessageView.of(state: State, id: MessageId, message: Message) -> MessageView {
  is_reply = message.place.thread() is not none
  thread = message.place.thread_of(id)
  MessageView {
    id,
    place: Address.of(message.place),
    author: message.author,
    text: message.text,
    posted_at: message.posted_at,
    replies: if is_reply { 0 } else { state.messages.count_by(it => it.history, thread) },
  }
}
