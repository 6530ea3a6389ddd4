// What clients are sent. These are apart from the stored rows, so that a field that's added to a
// row isn't sent by accident.
import json { Json }
import /src/badges
import /src/channels
import /src/mentions
import /src/name { Name }
import /src/state { Mention, MentionKey, Message, MessageId, State, Tick }
import /src/state_spec { can_read }
import ./address { Address }

pub data SharedView is Json { id: MessageId, place: Address, author: Name, text: Text }

// What this viewer is shown of the message that this one shares. A share may be read by people who
// are outside its original's channel, and to them it looks like a plain post.
pub fn SharedView.of(state: State, viewer: Name, message: Message) -> SharedView? {
  claim (result is not none)
    == (message.text is not none and message.shares is some(id) and can_read(state, viewer, id))
  claim if result is some(view) {
    message.shares == view.id
      and state.messages.row(view.id) is some(original)
      and view.place == Address.of(original.place)
      and view.author == original.author
      and original.text == view.text
  }

  if message.text is none { return none }
  id = try message.shares
  original = state.messages.get(id) else panic("an original's row stays")
  if not channels.is_open_to(state, original.place.channel, viewer) { return none }
  SharedView {
    id,
    place: Address.of(original.place),
    author: original.author,
    text: try original.text,
  }
}

pub data MessageView {
  id: MessageId,
  place: Address,
  author: Name,
  text: Text?,  // none if it was deleted
  posted_at: Moment,
  edited_at: Moment?,
  replies: Int,
  mentioned: Int,
  shared: SharedView?,
}

pub MessageView is Json { writes_null = true }

pub fn MessageView.of(state: State, viewer: Name, id: MessageId, message: Message) -> MessageView {
  claim result.shared == SharedView.of(state, viewer, message)

  is_reply = message.place.thread() is not none
  thread = message.place.thread_of(id)
  MessageView {
    id,
    place: Address.of(message.place),
    author: message.author,
    text: message.text,
    posted_at: message.posted_at,
    edited_at: message.edited_at,
    replies: if is_reply { 0 } else { state.messages.count_by(it => it.live, thread) },
    mentioned: mentions.count(state, id, message.place.channel),
    shared: SharedView.of(state, viewer, message),
  }
}

pub type ReasonKind = direct | group

// `via` goes from the group that was named to the one that lists the person.
pub data Reason is Json { kind: ReasonKind, via: List<Name> }

pub fn Reason.of(mention: Mention) -> Reason {
  Reason { kind: if mention.via.is_empty() { :direct } else { :group }, via: mention.via }
}

pub data MentionView is Json { tick: Tick, is_read: Bool, reason: Reason, message: MessageView }

pub fn MentionView.of(state: State, key: MentionKey, mention: Mention) -> MentionView {
  (id, person) = key
  message = state.messages.get(id) else panic("a mention has a message")
  MentionView {
    tick: mention.tick,
    is_read: badges.is_mention_read(state, person, mention),
    reason: Reason.of(mention),
    message: MessageView.of(state, person, id, message),
  }
}
