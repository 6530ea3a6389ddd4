// What clients are sent. These are apart from the stored rows, so that a field that's added to a
// row isn't sent by accident.
import json { Json }
import /src/badges
import /src/mentions
import /src/name { Name }
import /src/state { Mention, MentionKey, Message, MessageId, State, Tick }
import ./address { Address }

pub data MessageView {
  id: MessageId,
  place: Address,
  author: Name,
  text: Text?,  // none if it was deleted
  posted_at: Moment,
  edited_at: Moment?,
  replies: Int,
  mentioned: Int,
}

pub MessageView is Json { writes_null = true }

pub fn MessageView.of(state: State, id: MessageId, message: Message) -> MessageView {
  is_reply = message.place.thread() is not none
  thread = message.place.thread_of(id)
  MessageView {
    id,
    place: Address.of(message.place),
    author: message.author,
    text: message.text,
    posted_at: message.posted_at,
    edited_at: message.edited_at,
    replies: if is_reply { 0 } else { state.messages.count_by(it => it.live, thread) },
    mentioned: mentions.count(state, id, message.place.channel),
  }
}

pub type ReasonKind = direct | group

// `via` goes from the group that was named to the one that lists the person.
pub data Reason is Json { kind: ReasonKind, via: List<Name> }

pub fn Reason.of(mention: Mention) -> Reason {
  Reason { kind: if mention.via.is_empty() { :direct } else { :group }, via: mention.via }
}

pub data MentionView is Json { tick: Tick, is_read: Bool, reason: Reason, message: MessageView }

pub fn MentionView.of(state: State, key: MentionKey, mention: Mention) -> MentionView {
  (id, person) = key
  message = state.messages.get(id) else panic("a mention has a message")
  MentionView {
    tick: mention.tick,
    is_read: badges.is_mention_read(state, person, mention),
    reason: Reason.of(mention),
    message: MessageView.of(state, id, message),
  }
}
