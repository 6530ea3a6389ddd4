// The people on the team.
import error
import ./name { Name }
import ./state { Person, State }

pub fn add(edit state: State, name: Name, account: Str) {
  check_name_is_free(state, name)
  state.people.insert(name, Person { account })
}

// People and groups are mentioned in the same way, so they share one set of names.
pub fn check_name_is_free(state: State, name: Name) {
  if state.people.has(name) or state.groups.has(name) {
    fail error.conflict("That name is taken.", code: "taken")
  }
}

// The name of someone who is signed in.
pub fn name_of(state: State, account: Str) -> Name {
  (name, _) = state.people.find(it => it.account, account) else panic("every account has a person")
  name
}
