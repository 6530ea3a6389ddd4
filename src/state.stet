// The stored data, and the rules that every change to it has to pass. Rows are kept in memory, and
// each change is synced to a log on disk before its response is sent.
import server/saved_state { Tx }
import server/store
import ./badges
import ./badges_spec { is_countable }
import ./channels { is_open_to }
import ./inbox { Inbox, inbox }
import ./markup { names_in }
import ./mentions { added_names }
import ./mentions_spec { is_untouched, mentions_fit_edit, mentions_fit_post }
import ./name { Name }
import ./reach { reach }
import ./read_marks { Bookmark }
import ./state_spec { is_valid }

pub type State {
  pub people: store.Table<Name, Person, store.InMemory, PersonIndexes> = store.Table(),
  pub groups: store.Table<Name, Group> = store.Table(),
  pub listings: Listings = store.Table(),
  pub channels: store.Table<Name, Channel, store.InMemory, ChannelIndexes> = store.Table(),
  // Who is in each private channel, by the channel's name and the person's.
  pub memberships: store.Table<(Name, Name), ()> = store.Table(),
  // Those who have been removed from a channel, until their follows, mentions and news there have
  // all been swept away. Meanwhile those rows count for nothing, and whatever shows them has to ask
  // `has_left`.
  pub departures: Departures = store.Table(),
  pub messages: store.Table<MessageId, Message, store.InMemory, MessageIndexes> = store.Table(),
  pub mentions: Mentions = store.Table(),
  pub follows: Follows = store.Table(),
  // This has only some of the read marks, so get one from read_marks.stet, which says why.
  pub read_marks: store.Table<(Name, Place), Tick> = store.Table(),
  // The places where a person has a badge, so that finding those doesn't take a look at every
  // thread that they ever followed. A row that an older build saved, or that was read with memory
  // full, may have outlasted its badge.
  pub news: News = store.Table(),
  pub last_tick: Tick = 0,
}

pub State is store.Tables

pub const database = saved_state.Database<State>.new()

// Posts, edits and deletions are numbered in the order that they're saved, from 1. Times wouldn't
// do, since two may be equal, and a clock can be set back.
pub type Tick = Int

// The tick at which the message was posted.
pub type MessageId = Tick

pub fn State.tick(edit self) -> Tick {
  @last_tick += 1
  @last_tick
}

// `account` is the id under which server/members keeps their password, role and sessions.
pub data Person { account: Text, posts: Int = 0 }
pub data PersonIndexes { account: store.Index<Text> }

pub PersonIndexes is store.Indexes<Name, Person> {
  fn add_keys(edit self, _name: Name, person: Person) { @account.add_unique(person.account) }
}

pub data Group { created_at: Moment }

// Who or what each group lists directly, by the group's name and the member's.
pub type Listings = store.Table<(Name, Name), MemberKind, store.InMemory, ListingIndexes>
pub type MemberKind = person | group

// These only have the groups that are in other groups.
pub data ListingIndexes { outer: store.Index<Name>, inner: store.Index<Name> }

pub ListingIndexes is store.Indexes<(Name, Name), MemberKind> {
  fn add_keys(edit self, key: (Name, Name), kind: MemberKind) {
    if kind is :person { return }
    @outer.add(key.0)
    @inner.add(key.1)
  }
}

pub data Channel { creator: Name, is_private: Bool = false }
pub data ChannelIndexes { creator: store.Index<Name> }

pub ChannelIndexes is store.Indexes<Name, Channel> {
  fn add_keys(edit self, _name: Name, channel: Channel) { @creator.add(channel.creator) }
}

// By the channel's name and the person's, with the time at which the next sweep is due.
pub type Departures = store.Table<(Name, Name), Moment, store.InMemory, DepartureIndexes>
pub data DepartureIndexes { sweep: store.Due }

pub DepartureIndexes is store.Indexes<(Name, Name), Moment> {
  fn add_keys(edit self, _key: (Name, Name), due: Moment) { @sweep.add(due) }
}

pub fn State.has_left(self, channel: Name, person: Name) -> Bool {
  @departures.has((channel, person))
}

// Where messages are written: a channel, or one of its threads. It's part of several keys, which
// can't be optional, so `root` is 0 for the channel itself.
pub data Place { channel: Name, root: MessageId }
pub Place is Ordered

pub fn Place.of_channel(channel: Name) -> Place { Place { channel, root: 0 } }

pub fn Place.thread(self) -> MessageId? {
  if @root == 0 { none } else { @root }
}

// The thread that a message in this place either is in or starts.
pub fn Place.thread_of(self, id: MessageId) -> Place {
  claim result.channel == @channel and result.root == if @root == 0 { id } else { @root }

  Place { channel: @channel, root: @thread() else id }
}

pub type MessageText = Text
  where it.size <= 8_000 and not it.is_blank(), "must have 1 to 8000 bytes, and not be blank"

// A deleted message has no text. Its row stays, so that its thread does.
pub data Message {
  place: Place,
  author: Name,
  text: MessageText?,
  posted_at: Moment,
  edited_at: Moment? = none,
  // Just the original's id, since its text may change, and not every reader may see it.
  shares: MessageId? = none,
}

// Only `history` has the deleted messages.
pub data MessageIndexes {
  history: store.Index<Place>,
  live: store.Index<Place>,
  live_by_author: store.Index<(Place, Name)>,
}

pub MessageIndexes is store.Indexes<MessageId, Message> {
  fn add_keys(edit self, _id: MessageId, message: Message) {
    @history.add(message.place)
    if message.text is none { return }
    @live.add(message.place)
    @live_by_author.add((message.place, message.author))
  }
}

pub type Mentions = store.Table<MentionKey, Mention, store.InMemory, MentionIndexes>

// A message and a person, so no message can mention anyone twice.
pub type MentionKey = (MessageId, Name)

// `tick` is when the message began to mention them, and `via` is the chain of groups that did it.
pub data Mention { place: Place, tick: Tick, via: List<Name> }

pub data MentionIndexes {
  by_person: store.Index<(Name, Tick)>,
  by_inbox: store.Index<(Inbox, Tick)>,
}

pub MentionIndexes is store.Indexes<MentionKey, Mention> {
  fn add_keys(edit self, key: MentionKey, mention: Mention) {
    @by_person.add((key.1, mention.tick))
    @by_inbox.add((inbox(key.1, mention.place), mention.tick))
  }
}

pub type News = store.Table<(Name, Place), Bookmark>

pub type Follows = store.Table<(Place, Name), Follow, store.InMemory, FollowIndexes>

// Messages up to the tick `since` came before they followed. `is_chosen` is false if they only
// follow because they wrote or were mentioned in a thread.
pub data Follow { since: Tick, is_chosen: Bool }

// `by_person` has the person's name, and then the channel's.
pub data FollowIndexes { by_person: store.Index<(Name, Name)> }

pub FollowIndexes is store.Indexes<(Place, Name), Follow> {
  fn add_keys(edit self, key: (Place, Name), _follow: Follow) {
    @by_person.add((key.1, key.0.channel))
  }
}

// An administrator's role in server/members.
pub const admin_role = 1

pub State is saved_state.Stored {
  keeps_members = true

  // A change that breaks a rule saves nothing. state.tests breaks each of them on purpose.
  // One that uses `keeps_rule` is also proved of every route.
  fn rules(before: State, after: State, edit tx: Tx) {
    // A new table won't compile until it's listed here. Give it a rule, or write `name: _`.
    State {
      people,
      groups,
      listings,
      channels,
      memberships,
      departures,
      messages,
      mentions,
      follows,
      read_marks: _,  // See `read_marks.all_moved`.
      news,
      last_tick,
    } = after

    me = people.find(it => it.account, tx.user_id).map(((name, _)) => name)

    // The other tables know people by name, so a name must never pass to someone else.
    names_stay = people.all_changes(
      before.people,
      (_, was, now) => was is none or was?.account == now?.account,
    )
    kept_names_stay = tx.keeps_rule("a person keeps their name", names_stay)
    proved require kept_names_stay

    names_differ = people.all_changes(before.people, (name, _, _) => not groups.has(name))
      and groups.all_changes(before.groups, (name, _, _) => not people.has(name))
    tx.guard_rule("a name means a person or a group, and never both", names_differ)

    is_admin = tx.role >= admin_role
    by_admins = groups.all_changes(before.groups, (_, _, _) => is_admin)
      and listings.all_changes(before.listings, (_, _, _) => is_admin)
    kept_by_admins = tx.keeps_rule("only an administrator changes a group", by_admins)
    proved require kept_by_admins

    channels_stay = channels.all_changes(before.channels, (_, was, _) => was is none)
    kept_channels_stay = tx.keeps_rule("a channel stays as it was created", channels_stay)
    proved require kept_channels_stay

    by_members = memberships.all_changes(before.memberships, ((name, person), _, _) => {
      actor = me else return false
      channels.get(name)?.is_private == true
        and (before.memberships.has((name, actor))
          or (person == actor and not before.channels.has(name)))
    })

    kept_by_members = tx.keeps_rule("only a member changes a private channel's members", by_members)
    proved require kept_by_members

    were_removed = departures.all_changes(before.departures, (key, was, _) => {
      was is not none or (before.memberships.has(key) and not memberships.has(key))
    })

    kept_were_removed = tx.keeps_rule("only someone who is removed has left", were_removed)
    proved require kept_were_removed

    // Mentions and follows are left to `is_valid`, below, since one post may make thousands.
    from_inside = messages.all_changes(before.messages, (_, _, now) => {
      message = now else return true
      is_open_to(before, message.place.channel, message.author)
    })
      and read_marks.all_moved(before, after, ((person, place), _, _) => {
        is_open_to(before, place.channel, person)
      })

    kept_from_inside = tx.keeps_rule("an outsider writes nothing in a channel", from_inside)
    proved require kept_from_inside

    by_authors = messages.all_changes(before.messages, (_, was, now) => {
      now?.author == me and (was is none or was?.author == me)
    })

    kept_by_authors = tx.keeps_rule("only its author writes a message", by_authors)
    proved require kept_by_authors

    stays_put = messages.all_changes(before.messages, (_, was, now) => {
      was is none or (was?.text is not none and was?.place == now?.place)
    })

    kept_stays_put = tx.keeps_rule("a message stays in its place, and stays deleted", stays_put)
    proved require kept_stays_put

    shares_stay = messages.all_changes(before.messages, (_, was, now) => {
      was is none or was?.shares == now?.shares
    })

    kept_shares_stay = tx.keeps_rule("a message keeps what it shares", shares_stay)
    proved require kept_shares_stay

    shares_are_seen = messages.all_changes(before.messages, (_, was, now) => {
      if was is not none { return true }
      share = now else return true
      original = before.messages.get(share.shares else return true) else return false
      original.text is not none and is_open_to(before, original.place.channel, share.author)
    })

    kept_shares_are_seen = tx.keeps_rule("people share only what they can read", shares_are_seen)
    proved require kept_shares_are_seen

    // Any change may sweep away the mentions of someone who has left the channel.
    mentions_fit = mentions.all_changes(before.mentions, ((id, person), _, now) => {
      message = messages.get(id) else return false
      if now is none and before.has_left(message.place.channel, person) { return true }
      message.author == me and person != me and (now is none or now?.place == message.place)
    })

    tx.guard_rule(
      "a mention comes from its message's author, and is for someone else",
      mentions_fit,
    )

    none_left = messages.all_changes(before.messages, (id, _, now) => {
      now?.text is not none or mentions.count_under(id) == 0
    })

    none_added = mentions.all_changes(before.mentions, ((id, _), _, now) => {
      now is none or messages.get(id)?.text is not none
    })

    kept_none_left = tx.keeps_rule("a deleted message mentions nobody", none_left and none_added)
    proved require kept_none_left

    // A mention may draw someone else into a thread, but can't touch what they chose. Someone
    // who is added to a channel follows it as if they had asked to, and someone who is removed
    // stops.
    own_choices = follows.all_changes(before.follows, ((place, person), was, now) => {
      person == me
        or (was?.is_chosen != true and now?.is_chosen != true)
        or (place.thread() is none
          and now == Follow { since: last_tick, is_chosen: true }
          and after.has_added(before, place.channel, person))
        or (now is none and before.has_left(place.channel, person))
    })

    tx.guard_rule("people choose for themselves what to follow", own_choices)

    own_marks = read_marks.all_moved(before, after, ((person, _), _, _) => person == me)
    kept_own_marks = tx.keeps_rule("people mark things read for themselves", own_marks)
    proved require kept_own_marks

    marks_in_the_past = last_tick >= before.last_tick
      and read_marks.all_moved(before, after, (_, _, now) => now <= last_tick)
    kept_marks_in_the_past =
      tx.keeps_rule("nothing is read before it has happened", marks_in_the_past)
    proved require kept_marks_in_the_past

    marks_advance = read_marks.all_moved(before, after, (_, was, now) => now >= was)
    kept_marks_advance = tx.keeps_rule("a read mark never moves back", marks_advance)
    proved require kept_marks_advance

    // With that, only a message, a mention or a follow can give someone an item to read.
    messages_are_noted = messages.all_changes(before.messages, (_, was, now) => {
      message = now else return true
      was is not none or follows.keys_in(:under(message.place)).all(((place, person)) => {
        person == message.author or after.is_listed_or_zero(person, place)
      })
    })

    mentions_are_noted = mentions.all_changes(before.mentions, ((_, person), _, now) => {
      mention = now else return true
      after.is_listed_or_zero(person, mention.place)
    })

    follows_are_noted = follows.all_changes(before.follows, ((place, person), _, now) => {
      now is none or after.is_listed_or_zero(person, place)
    })

    tx.guard_rule(
      "a new item to read has its badge listed",
      messages_are_noted and mentions_are_noted and follows_are_noted,
    )

    news_is_kept = news.all_changes(before.news, ((person, place), _, _) => {
      after.is_listed_or_zero(person, place)
    })

    tx.guard_rule("a badge is listed until it's zero", news_is_kept)

    // These never run. They're proved of every route, including any that's added later.
    if not tx.skips_proof {
      proved require if is_valid(before) and is_countable(after) { is_valid(after) }

      // A change leaves each message and its mentions alone, apart from those of someone who has
      // left the channel, or else makes them match.
      proved require every id: MessageId {
        is_untouched(after, before, id)
          or if after.messages.row(id)?.text is some(text) {
            names = names_in(text)
            by_all = reach(listings, names)
            if before.messages.row(id)?.text is some(earlier) {
              by_added = reach(listings, added_names(names_in(earlier), names))
              mentions_fit_edit(after, before, id, names, by_all, by_added)
            } else {
              mentions_fit_post(after, before, id, by_all)
            }
          } else {
            every person: Name { mentions.row((id, person)) is none }
          }
      }
    }
  }
}

fn State.has_added(self, before: State, channel: Name, person: Name) -> Bool {
  @memberships.has((channel, person)) and not before.memberships.has((channel, person))
}

fn State.is_listed_or_zero(self, person: Name, place: Place) -> Bool {
  @news.has((person, place)) or badges.badge(self, person, place).is_zero()
}
