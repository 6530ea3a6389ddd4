// Who is in each private channel. Any of its members may add and remove people.
import error
import ./badges_spec { has_same_items, is_countable }
import ./channels
import ./departures
import ./follows
import ./name { Name }
import ./reach { reach }
import ./state { Follow, MentionKey, Place, State }
import ./state_spec { follow_of, is_departed, is_inside, is_member, is_valid, mention_of }

// Fails unless this is a private channel, and the viewer is in it.
pub fn check_member(state: State, viewer: Name, channel: Name) {
  claim succeeds == is_member(state, channel, viewer)

  if not channels.find(state, viewer, channel).is_private {
    fail error.conflict("A public channel has no members.", code: "public")
  }
}

// Adds a person, or everyone whom a group reaches today. It's refused while any of them is still to
// be swept from this channel, so call it through `sweeper.write_when_swept`.
pub fn add(edit state: State, adder: Name, channel: Name, who: Name) {
  claim succeeds
    == (is_member(old state, channel, adder)
      and ((old state).people.row(who) is not none or (old state).groups.row(who) is not none)
      and every person: Name {
        not (reach(state.listings, [who]).has(person) and is_departed(old state, channel, person))
      })

  claim if fails { identical(state, old state) }

  // The people whom the name reaches are members, and nobody else has come or gone.
  claim if succeeds {
    every key: (Name, Name) {
      is_reached = state.people.row(key.1) is not none and reach(state.listings, [who]).has(key.1)
      (state.memberships.row(key) is not none)
        == ((old state).memberships.row(key) is not none or (key.0 == channel and is_reached))
    }
  }

  // It sweeps nothing, so it's a small change however busy the channel has been.
  claim identical(state.mentions, old state.mentions)
    and identical(state.departures, old state.departures)

  claim if is_countable(state) and is_valid(old state) {
    is_valid(state) and only_welcomes(state, old state, channel)
  }

  claim identical(state.messages, old state.messages) and state.last_tick == old state.last_tick

  check_member(state, adder, channel)
  if not state.people.has(who) and not state.groups.has(who) { fail error.not_found() }
  departures.check_swept(state, channel, who)
  reached = reach(state.listings, [who]).keys()
  for done, person in reached {
    invariant every key: (Name, Name) {
      is_reached = state.people.row(key.1) is not none and reached[..done].has(key.1)
      (state.memberships.row(key) is not none)
        == ((old state).memberships.row(key) is not none or (key.0 == channel and is_reached))
    }

    invariant if is_countable(state) and is_valid(old state) {
      is_valid(state) and only_welcomes(state, old state, channel)
    }

    if state.people.has(person) and not state.memberships.has((channel, person)) {
      welcome(edit state, channel, person)
    }
  }
}

fn welcome(edit state: State, channel: Name, person: Name) {
  proved require state.channels.row(channel)?.is_private == true
  proved require state.memberships.row((channel, person)) is none
  proved require not is_departed(state, channel, person)
  claim state.memberships.row((channel, person)) is not none
  claim state.memberships.differs_only_at(old state.memberships, (channel, person))
  claim if is_countable(state) and is_valid(old state) {
    is_valid(state) and only_welcomes(state, old state, channel)
  }

  state.memberships.insert((channel, person), ())
  follows.choose(edit state, person, Place.of_channel(channel))
}

// Whether those who are new in this channel follow it from now on, and that's all. Nobody gains or
// loses a mention or anything to read, even if they've been a member before.
spec fn only_welcomes(state: State, before: State, channel: Name) -> Bool {
  (every key: (Place, Name) {
    is_new = is_member(state, channel, key.1) and not is_member(before, channel, key.1)
    follow_of(state, key)
      == if is_new and key.0 == Place.of_channel(channel) {
        Follow { since: before.last_tick, is_chosen: true }
      } else {
        follow_of(before, key)
      }
  })
    and (every key: MentionKey { mention_of(state, key) == mention_of(before, key) })
    and (every person: Name, place: Place { has_same_items(state, before, person, place) })
}

// Takes a person out of a channel. What they followed there and their mentions stop counting at
// once, and `departures` sweeps the rows away later. Their read marks stay, and do no harm, since
// anything new comes after them.
pub fn remove(edit state: State, remover: Name, channel: Name, person: Name, now: Moment) {
  claim succeeds
    == (is_member(old state, channel, remover)
      and (old state).people.row(person) is not none
      and (person != remover or (old state).memberships.count_under(channel) > 1))
  claim if fails { identical(state, old state) }
  claim if succeeds { not is_inside(state, channel, person) }
  claim state.memberships.differs_only_at(old state.memberships, (channel, person))

  // They lose what they followed in this channel, and their mentions there. Nothing else changes.
  claim if succeeds {
    every key: (Place, Name) {
      is_theirs = key.0.channel == channel and key.1 == person
      follow_of(state, key) == if is_theirs { none } else { follow_of(old state, key) }
    }
  }

  claim if succeeds {
    every key: MentionKey {
      was = mention_of(old state, key)
      is_theirs = was?.place.channel == channel and key.1 == person
      mention_of(state, key) == if is_theirs { none } else { was }
    }
  }

  claim every reader: Name, place: Place {
    (reader == person and place.channel == channel)
      or has_same_items(state, old state, reader, place)
  }

  claim identical(state.messages, old state.messages) and state.last_tick == old state.last_tick
  claim if is_valid(old state) { is_valid(state) }

  check_member(state, remover, channel)
  if not state.people.has(person) { fail error.not_found() }
  if not state.memberships.has((channel, person)) { return }
  if person == remover and state.memberships.count_under(channel) <= 1 {
    fail error.conflict("The last member can't leave.", code: "last_member")
  }

  state.memberships.remove((channel, person))
  departures.record(edit state, channel, person, now)
}
