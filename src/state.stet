// The stored data, and the rules that every change to it has to pass. Rows are kept in memory, and
// each change is synced to a log on disk before its response is sent.
import server/saved_state { Tx }
import server/store
import ./name { Name }

pub type State {
  pub people: store.Table<Name, Person, store.InMemory, PersonIndexes> = store.Table(),
}

pub State is store.Tables

pub const database = saved_state.Database<State>.new()

// `account` is the id under which server/members keeps their password, role and sessions.
pub data Person { account: Text }
pub data PersonIndexes { account: store.Index<Text> }

pub PersonIndexes is store.Indexes<Name, Person> {
  fn add_keys(edit self, _name: Name, person: Person) { @account.add_unique(person.account) }
}

pub State is saved_state.Stored {
  keeps_members = true

  // A change that breaks a rule saves nothing. state.tests breaks each of them on purpose.
  fn rules(before: State, after: State, edit tx: Tx) {
    // A new table won't compile until it's listed here. Give it a rule, or write `name: _`.
    State { people } = after

    // The other tables know people by name, so a name must never pass to someone else.
    names_stay = people.all_old_rows(before.people, _ => false)
    tx.guard_rule("a person keeps their name", names_stay)
  }
}
