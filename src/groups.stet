// Groups, which list people and other groups.
import error
import ./name { Name }
import ./people
import ./reach { reach }
import ./state { Group, MemberKind, State }

// One message may mention every group, and then all of their listings are read in one change.
const max_groups = 2_000
const max_listings = 100_000

// The most groups in a chain, each inside the one before. Every mention stores its chain.
const max_depth = 32

pub fn create(edit state: State, name: Name, now: Moment) {
  people.check_name_is_free(state, name)
  if state.groups.size() >= max_groups {
    fail error.conflict("The team has too many groups.", code: "too_many")
  }

  state.groups.insert(name, Group { created_at: now })
}

pub fn delete(edit state: State, group: Name) {
  check_exists(state, group)
  _ = state.listings.remove_range(:under(group))
  _ = state.listings.remove_range_by(it => it.inner, :exactly(group))
  state.groups.remove(group)
}

pub fn add_member(edit state: State, group: Name, member: Name) {
  check_exists(state, group)
  if state.listings.has((group, member)) { return }
  kind: MemberKind = if state.people.has(member) { :person } else { :group }
  if kind is :group { check_nesting(state, group, member) }
  if state.listings.size() >= max_listings {
    fail error.conflict("The team's groups have too many members.", code: "too_many")
  }

  state.listings.insert((group, member), kind)
}

fn check_nesting(state: State, outer: Name, inner: Name) {
  check_exists(state, inner)
  if reach(state.listings, [inner]).has(outer) {
    fail error.conflict("A group can't contain itself.", code: "cycle")
  }

  var above = Map<Name, Int>(), below = Map<Name, Int>()
  if depth(state, outer, :outward, edit above) + depth(state, inner, :inward, edit below)
      > max_depth {
    fail error.conflict("Groups can be nested {max_depth} deep at most.", code: "too_deep")
  }
}

type Direction = inward | outward

// Returns how many groups are in the longest chain that starts with this one. `known` has the
// answers so far, since there may be very many ways to one group.
fn depth(state: State, group: Name, direction: Direction, edit known: Map<Name, Int>) -> Int {
  if known.get(group) is some(found) { return found }
  neighbors = match direction {
    :inward => state.listings.all_with_key(it => it.outer, group).map(row => row.key().1)
    :outward => state.listings.all_with_key(it => it.inner, group).map(row => row.key().0)
  }

  var longest = 1

  // allow(may-not-terminate): `check_nesting` keeps out cycles, and chains over `max_depth`.
  for next in neighbors {
    longest = max(longest, 1 + depth(state, next, direction, edit known))
  }

  known[group] = longest
  longest
}

pub fn remove_member(edit state: State, group: Name, member: Name) {
  check_exists(state, group)
  state.listings.remove((group, member))
}

pub fn check_exists(state: State, group: Name) {
  if not state.groups.has(group) { fail error.not_found() }
}
