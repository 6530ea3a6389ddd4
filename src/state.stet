// The stored data. Rows are kept in memory, and each change is synced to a log on disk before its
// response is sent. rules/ has the rules that every change has to pass.
import server/saved_state { Tx }
import server/store
import ./badges_spec { is_countable }
import ./inbox { Inbox, inbox }
import ./name { Name }
import ./read_marks { Bookmark }
import ./rules/badge_rules
import ./rules/channel_rules
import ./rules/follow_rules
import ./rules/mention_rules
import ./rules/message_rules
import ./rules/name_rules
import ./rules/read_mark_rules
import ./state_spec { is_valid }

pub type State {
  pub people: store.Table<Name, Person, store.InMemory, PersonIndexes> = store.Table(),
  pub groups: store.Table<Name, Group> = store.Table(),
  pub listings: Listings = store.Table(),
  pub channels: store.Table<Name, Channel, store.InMemory, ChannelIndexes> = store.Table(),
  // Who is in each private channel, by the channel's name and the person's.
  pub memberships: store.Table<(Name, Name), ()> = store.Table(),
  // Those who have been removed from a channel, until their follows, mentions and news there have
  // all been swept away. Meanwhile those rows count for nothing, and whatever shows them has to ask
  // `has_left`.
  pub departures: Departures = store.Table(),
  pub messages: store.Table<MessageId, Message, store.InMemory, MessageIndexes> = store.Table(),
  pub mentions: Mentions = store.Table(),
  pub follows: Follows = store.Table(),
  // This has only some of the read marks, so get one from read_marks.stet, which says why.
  pub read_marks: store.Table<(Name, Place), Tick> = store.Table(),
  // The places where a person has a badge, so that finding those doesn't take a look at every
  // thread that they ever followed. A row that an older build saved, or that was read with memory
  // full, may have outlasted its badge.
  pub news: News = store.Table(),
  pub last_tick: Tick = 0,
}

pub State is store.Tables

pub const database = saved_state.Database<State>.new()

// Posts, edits and deletions are numbered in the order that they're saved, from 1. Times wouldn't
// do, since two may be equal, and a clock can be set back.
pub type Tick = Int

// The tick at which the message was posted.
pub type MessageId = Tick

pub fn State.tick(edit self) -> Tick {
  @last_tick += 1
  @last_tick
}

// `account` is the id under which server/members keeps their password, role and sessions.
pub data Person { account: Text, posts: Int = 0 }
pub data PersonIndexes { account: store.Index<Text> }

pub PersonIndexes is store.Indexes<Name, Person> {
  fn add_keys(edit self, _name: Name, person: Person) { @account.add_unique(person.account) }
}

pub data Group { created_at: Moment }

// Who or what each group lists directly, by the group's name and the member's.
pub type Listings = store.Table<(Name, Name), MemberKind, store.InMemory, ListingIndexes>
pub type MemberKind = person | group

// These only have the groups that are in other groups.
pub data ListingIndexes { outer: store.Index<Name>, inner: store.Index<Name> }

pub ListingIndexes is store.Indexes<(Name, Name), MemberKind> {
  fn add_keys(edit self, key: (Name, Name), kind: MemberKind) {
    if kind is :person { return }
    @outer.add(key.0)
    @inner.add(key.1)
  }
}

pub data Channel { creator: Name, is_private: Bool = false }
pub data ChannelIndexes { creator: store.Index<Name> }

pub ChannelIndexes is store.Indexes<Name, Channel> {
  fn add_keys(edit self, _name: Name, channel: Channel) { @creator.add(channel.creator) }
}

// By the channel's name and the person's, with the time at which the next sweep is due.
pub type Departures = store.Table<(Name, Name), Moment, store.InMemory, DepartureIndexes>
pub data DepartureIndexes { sweep: store.Due }

pub DepartureIndexes is store.Indexes<(Name, Name), Moment> {
  fn add_keys(edit self, _key: (Name, Name), due: Moment) { @sweep.add(due) }
}

pub fn State.has_left(self, channel: Name, person: Name) -> Bool {
  @departures.has((channel, person))
}

// Where messages are written: a channel, or one of its threads. It's part of several keys, which
// can't be optional, so `root` is 0 for the channel itself.
pub data Place { channel: Name, root: MessageId }
pub Place is Ordered

pub fn Place.of_channel(channel: Name) -> Place { Place { channel, root: 0 } }

pub fn Place.thread(self) -> MessageId? {
  if @root == 0 { none } else { @root }
}

// The thread that a message in this place either is in or starts.
pub fn Place.thread_of(self, id: MessageId) -> Place {
  claim result.channel == @channel and result.root == if @root == 0 { id } else { @root }

  Place { channel: @channel, root: @thread() else id }
}

pub type MessageText = Text
  where it.size <= 8_000 and not it.is_blank(), "must have 1 to 8000 bytes, and not be blank"

// A deleted message has no text. Its row stays, so that its thread does.
pub data Message {
  place: Place,
  author: Name,
  text: MessageText?,
  posted_at: Moment,
  edited_at: Moment? = none,
  // Just the original's id, since its text may change, and not every reader may see it.
  shares: MessageId? = none,
}

// Only `history` has the deleted messages.
pub data MessageIndexes {
  history: store.Index<Place>,
  live: store.Index<Place>,
  live_by_author: store.Index<(Place, Name)>,
}

pub MessageIndexes is store.Indexes<MessageId, Message> {
  fn add_keys(edit self, _id: MessageId, message: Message) {
    @history.add(message.place)
    if message.text is none { return }
    @live.add(message.place)
    @live_by_author.add((message.place, message.author))
  }
}

pub type Mentions = store.Table<MentionKey, Mention, store.InMemory, MentionIndexes>

// A message and a person, so no message can mention anyone twice.
pub type MentionKey = (MessageId, Name)

// `tick` is when the message began to mention them, and `via` is the chain of groups that did it.
pub data Mention { place: Place, tick: Tick, via: List<Name> }

pub data MentionIndexes {
  by_person: store.Index<(Name, Tick)>,
  by_inbox: store.Index<(Inbox, Tick)>,
}

pub MentionIndexes is store.Indexes<MentionKey, Mention> {
  fn add_keys(edit self, key: MentionKey, mention: Mention) {
    @by_person.add((key.1, mention.tick))
    @by_inbox.add((inbox(key.1, mention.place), mention.tick))
  }
}

pub type News = store.Table<(Name, Place), Bookmark>

pub type Follows = store.Table<(Place, Name), Follow, store.InMemory, FollowIndexes>

// Messages up to the tick `since` came before they followed. `is_chosen` is false if they only
// follow because they wrote or were mentioned in a thread.
pub data Follow { since: Tick, is_chosen: Bool }

// `by_person` has the person's name, and then the channel's.
pub data FollowIndexes { by_person: store.Index<(Name, Name)> }

pub FollowIndexes is store.Indexes<(Place, Name), Follow> {
  fn add_keys(edit self, key: (Place, Name), _follow: Follow) {
    @by_person.add((key.1, key.0.channel))
  }
}

// An administrator's role in server/members.
pub const admin_role = 1

pub State is saved_state.Stored {
  keeps_members = true

  // A change that breaks a rule saves nothing. Each subject's rules are in a file of rules/, whose
  // tests break them on purpose. A rule that uses `keeps_rule` is also proved of every route.
  fn rules(before: State, after: State, edit tx: Tx) {
    // A new table won't compile until it's listed here. Give it rules too, if it needs any.
    State {
      people,
      groups: _,
      listings: _,
      channels: _,
      memberships: _,
      departures: _,
      messages: _,
      mentions: _,
      follows: _,
      read_marks: _,
      news: _,
      last_tick: _,
    } = after

    me = people.find(it => it.account, tx.user_id).map(((name, _)) => name)
    name_rules.enforce(before, after, edit tx)
    channel_rules.enforce(before, after, me, edit tx)
    message_rules.enforce(before, after, me, edit tx)
    mention_rules.enforce(before, after, me, edit tx)
    follow_rules.enforce(before, after, me, edit tx)
    read_mark_rules.enforce(before, after, me, edit tx)
    badge_rules.enforce(before, after, edit tx)

    // This never runs. It's proved of every route, including any that's added later.
    if not tx.skips_proof {
      proved require if is_valid(before) and is_countable(after) { is_valid(after) }
    }
  }
}
