// Groups, which list people.
import error
import ./name { Name }
import ./people
import ./state { Group, State }

// One message may mention every group, and then all of their listings are read in one change.
const max_groups = 2_000
const max_listings = 100_000

pub fn create(edit state: State, name: Name, now: Moment) {
  people.check_name_is_free(state, name)
  if state.groups.size() >= max_groups {
    fail error.conflict("The team has too many groups.", code: "too_many")
  }

  state.groups.insert(name, Group { created_at: now })
}

pub fn delete(edit state: State, group: Name) {
  check_exists(state, group)
  _ = state.listings.remove_range(:under(group))
  state.groups.remove(group)
}

pub fn add_member(edit state: State, group: Name, member: Name) {
  check_exists(state, group)
  if state.listings.has((group, member)) { return }
  if not state.people.has(member) { fail error.not_found() }
  if state.listings.size() >= max_listings {
    fail error.conflict("The team's groups have too many members.", code: "too_many")
  }

  state.listings.insert((group, member), :person)
}

pub fn remove_member(edit state: State, group: Name, member: Name) {
  check_exists(state, group)
  state.listings.remove((group, member))
}

pub fn check_exists(state: State, group: Name) {
  if not state.groups.has(group) { fail error.not_found() }
}
