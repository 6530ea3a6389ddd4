// The rule on following.
import server/saved_state { Tx }
import /src/name { Name }
import /src/state { Follow, State }

pub fn enforce(before: State, after: State, me: Name?, edit tx: Tx) {
  // A mention may draw someone else into a thread, but can't touch what they chose. Someone
  // who is added to a channel follows it as if they had asked to, and someone who is removed
  // stops.
  own_choices = after.follows.all_changes(before.follows, ((place, person), was, now) => {
    person == me
      or (was?.is_chosen != true and now?.is_chosen != true)
      or (place.thread() is none
        and now == Follow { since: after.last_tick, is_chosen: true }
        and was_added(before, after, place.channel, person))
      or (now is none and before.has_left(place.channel, person))
  })

  tx.guard_rule("people choose for themselves what to follow", own_choices)
}

fn was_added(before: State, after: State, channel: Name, person: Name) -> Bool {
  after.memberships.has((channel, person)) and not before.memberships.has((channel, person))
}
