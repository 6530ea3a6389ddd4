// The rules on channels, and on who is in the private ones.
import server/saved_state { Tx }
import /src/name { Name }
import /src/state { State }

pub fn enforce(before: State, after: State, me: Name?, edit tx: Tx) {
  channels_stay = after.channels.all_changes(before.channels, (_, was, _) => was is none)
  kept_channels_stay = tx.keeps_rule("a channel stays as it was created", channels_stay)
  proved require kept_channels_stay

  by_members = after.memberships.all_changes(before.memberships, ((name, person), _, _) => {
    actor = me else return false
    after.channels.get(name)?.is_private == true
      and (before.memberships.has((name, actor))
        or (person == actor and not before.channels.has(name)))
  })

  kept_by_members = tx.keeps_rule("only a member changes a private channel's members", by_members)
  proved require kept_by_members

  were_removed = after.departures.all_changes(before.departures, (key, was, _) => {
    was is not none or (before.memberships.has(key) and not after.memberships.has(key))
  })

  kept_were_removed = tx.keeps_rule("only someone who is removed has left", were_removed)
  proved require kept_were_removed
}
