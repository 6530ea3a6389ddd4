// Who is in each private channel. Any of its members may add and remove people.
import error
import ./badges_spec { has_same_items, keeps_items_apart_from }
import ./channels
import ./follows
import ./name { Name }
import ./reach { reach }
import ./state { Follow, inboxes_in, MentionKey, Place, State }
import ./state_spec { is_member, is_valid }

// Fails unless this is a private channel, and the viewer is in it.
pub fn check_member(state: State, viewer: Name, channel: Name) {
  claim succeeds == is_member(state, channel, viewer)

  if not channels.find(state, viewer, channel).is_private {
    fail error.conflict("A public channel has no members.", code: "public")
  }
}

// Adds a person, or everyone whom a group reaches today.
pub fn add(edit state: State, adder: Name, channel: Name, who: Name) {
  claim succeeds
    == (is_member(old state, channel, adder)
      and ((old state).people.row(who) is not none or (old state).groups.row(who) is not none))
  claim if fails { identical(state, old state) }

  // The people whom the name reaches are members, and nobody else has come or gone.
  claim if succeeds {
    every key: (Name, Name) {
      is_reached = state.people.row(key.1) is not none and reach(state.listings, [who]).has(key.1)
      (state.memberships.row(key) is not none)
        == ((old state).memberships.row(key) is not none or (key.0 == channel and is_reached))
    }
  }

  // Those who are new follow the channel from now on, and no other following changes.
  claim if is_valid(old state) { only_newcomers_follow(state, old state, channel) }

  // Nobody gains or loses a mention, or anything to read.
  claim identical(state.mentions, old state.mentions) and state.last_tick == old state.last_tick
  claim if is_valid(old state) { has_same_items(state, old state) }
  claim if is_valid(old state) { is_valid(state) }

  check_member(state, adder, channel)
  if not state.people.has(who) and not state.groups.has(who) { fail error.not_found() }
  for person in reach(state.listings, [who]).keys() {
    if not state.people.has(person) or state.memberships.has((channel, person)) { continue }
    state.memberships.insert((channel, person), ())
    follows.choose(edit state, person, Place.of_channel(channel))
  }
}

spec fn only_newcomers_follow(state: State, before: State, channel: Name) -> Bool {
  every key: (Place, Name) {
    is_new = is_member(state, channel, key.1) and not is_member(before, channel, key.1)
    state.follows.row(key)
      == if is_new and key.0 == Place.of_channel(channel) {
        Follow { since: before.last_tick, is_chosen: true }
      } else {
        before.follows.row(key)
      }
  }
}

// Takes a person out of a channel, along with all that they follow there and all their mentions.
// Their read marks stay, and do no harm, since anything new comes after them.
pub fn remove(edit state: State, remover: Name, channel: Name, person: Name) {
  claim succeeds
    == (is_member(old state, channel, remover)
      and (old state).people.row(person) is not none
      and (person != remover or (old state).memberships.count_under(channel) > 1))
  claim if fails { identical(state, old state) }
  claim if succeeds { state.memberships.row((channel, person)) is none }
  claim state.memberships.differs_only_at(old state.memberships, (channel, person))

  // They lose just what they followed in this channel, and their mentions there.
  claim if succeeds and is_valid(old state) {
    every key: (Place, Name) {
      is_theirs = key.0.channel == channel and key.1 == person
      state.follows.row(key) == if is_theirs { none } else { (old state).follows.row(key) }
    }
  }

  claim if succeeds and is_valid(old state) {
    every key: MentionKey {
      was = (old state).mentions.row(key)
      is_theirs = was?.place.channel == channel and key.1 == person
      state.mentions.row(key) == if is_theirs { none } else { was }
    }
  }

  claim identical(state.messages, old state.messages) and state.last_tick == old state.last_tick
  claim keeps_items_apart_from(state, old state, channel, person)
  claim if is_valid(old state) { is_valid(state) }

  check_member(state, remover, channel)
  if not state.people.has(person) { fail error.not_found() }
  if not state.memberships.has((channel, person)) { return }
  if person == remover and state.memberships.count_under(channel) <= 1 {
    fail error.conflict("The last member can't leave.", code: "last_member")
  }

  state.memberships.remove((channel, person))
  (first, last) =
    (Place { channel, root: Int.min_value() }, Place { channel, root: Int.max_value() })
  followed = state.follows.all_with_key(it => it.by_person, person)
  for key in followed.from(first).through(last).keys() { state.follows.remove(key) }

  mentions = state.mentions.all_by(it => it.by_inbox)
  for key in mentions.with_prefix(inboxes_in(person, channel)).keys() { state.mentions.remove(key) }

  for key in state.news.all().from((person, first)).through((person, last)).keys() {
    state.news.remove(key)
  }
}
