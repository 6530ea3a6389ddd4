// The people on the team.
import ./name { Name }
import ./state { Person, State }

pub fn add(edit state: State, name: Name, account: Str) {
  state.people.insert(name, Person { account })
}
