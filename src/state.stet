// The stored data, and the rules that every change to it has to pass. Rows are kept in memory, and
// each change is synced to a log on disk before its response is sent.
import server/saved_state { Tx }
import server/store
import ./name { Name }

pub type State {
  pub people: store.Table<Name, Person, store.InMemory, PersonIndexes> = store.Table(),
  pub groups: store.Table<Name, Group> = store.Table(),
  pub listings: Listings = store.Table(),
}

pub State is store.Tables

pub const database = saved_state.Database<State>.new()

// `account` is the id under which server/members keeps their password, role and sessions.
pub data Person { account: Text }
pub data PersonIndexes { account: store.Index<Text> }

pub PersonIndexes is store.Indexes<Name, Person> {
  fn add_keys(edit self, _name: Name, person: Person) { @account.add_unique(person.account) }
}

pub data Group { created_at: Moment }

// Who or what each group lists directly, by the group's name and the member's.
pub type Listings = store.Table<(Name, Name), MemberKind, store.InMemory, ListingIndexes>
pub type MemberKind = person | group

// These only have the groups that are in other groups.
pub data ListingIndexes { outer: store.Index<Name>, inner: store.Index<Name> }

pub ListingIndexes is store.Indexes<(Name, Name), MemberKind> {
  fn add_keys(edit self, key: (Name, Name), kind: MemberKind) {
    if kind is :person { return }
    @outer.add(key.0)
    @inner.add(key.1)
  }
}

// An administrator's role in server/members.
pub const admin_role = 1

pub State is saved_state.Stored {
  keeps_members = true

  // A change that breaks a rule saves nothing. state.tests breaks each of them on purpose.
  fn rules(before: State, after: State, edit tx: Tx) {
    // A new table won't compile until it's listed here. Give it a rule, or write `name: _`.
    State { people, groups, listings } = after

    // The other tables know people by name, so a name must never pass to someone else.
    names_stay = people.all_old_rows(before.people, _ => false)
    tx.guard_rule("a person keeps their name", names_stay)

    names_differ = people.all_changes(before.people, (name, _, _) => not groups.has(name))
      and groups.all_changes(before.groups, (name, _, _) => not people.has(name))
    tx.guard_rule("a name means a person or a group, and never both", names_differ)

    is_admin = tx.role >= admin_role
    by_admins = groups.all_changes(before.groups, (_, _, _) => is_admin)
      and listings.all_changes(before.listings, (_, _, _) => is_admin)
    tx.guard_rule("only an administrator changes a group", by_admins)
  }
}
