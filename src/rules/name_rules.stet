// The rules on people and groups, which share one set of names.
import server/saved_state { Tx }
import /src/state { admin_role, State }

pub fn enforce(before: State, after: State, edit tx: Tx) {
  // The other tables know people by name, so a name must never pass to someone else.
  names_stay = after.people.all_changes(
    before.people,
    (_, was, now) => was is none or was?.account == now?.account,
  )
  kept_names_stay = tx.keeps_rule("a person keeps their name", names_stay)
  proved require kept_names_stay

  names_differ = after.people.all_changes(before.people, (name, _, _) => not after.groups.has(name))
    and after.groups.all_changes(before.groups, (name, _, _) => not after.people.has(name))
  tx.guard_rule("a name means a person or a group, and never both", names_differ)

  is_admin = tx.role >= admin_role
  by_admins = after.groups.all_changes(before.groups, (_, _, _) => is_admin)
    and after.listings.all_changes(before.listings, (_, _, _) => is_admin)
  kept_by_admins = tx.keeps_rule("only an administrator changes a group", by_admins)
  proved require kept_by_admins
}
