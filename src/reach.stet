// Works out whom some names reach through nested groups, and how.
import ./name { Name }
import ./state { Listings }

// The groups that lead to someone, from the one that was named to the one that lists them. It's
// empty if they were named themselves.
pub type Chain = List<Name>

// Returns each of `names`, and every person and group inside them, with the shortest chain that
// leads there. A tie goes to the name that comes first in `names`, and then by the alphabet.
pub fn reach(listings: Listings, names: [Name]) -> Map<Name, Chain> {
  // Whoever is named is reached directly, and nobody inside a group that's reached is missed.
  claim every name in names { result.get(name) is some(chain) and chain.is_empty() }
  claim every group: Name, member: Name {
    if result.has(group) and lists(listings, group, member) { result.has(member) }
  }

  // Nobody else is reached, and each chain is true.
  claim every name, chain in result { leads_to(listings, names, chain, name) }

  var reached = Map<Name, Chain>(), queue = copy names, done = 0
  for name in names { reached[name] = [] }
  while done < queue.size {
    invariant 0 <= done <= queue.size
    invariant every name in names { reached.get(name) is some(chain) and chain.is_empty() }
    invariant every name, chain in reached { leads_to(listings, names, chain, name) }
    invariant every name, _ in reached { queue.has(name) }
    invariant every i in 0..done { has_members(listings, reached, queue[i]) }

    group = copy queue[done]
    chain = reached[group] + [group]
    members = members_of(listings, group)
    for at, member in members {
      invariant every i in 0..at { reached.has(members[i]) }
      invariant done < queue.size and queue[done] == group
      invariant every i in 0..done { has_members(listings, reached, queue[i]) }

      if reached.has(member) { continue }
      reached[member] = chain
      queue.push(member)
    }

    prove has_members(listings, reached, group)
    done += 1
  }

  reached
}

// So whoever is reached by the names that an edit adds has a reason among all of its names.
pub proof fn more_names_reach_as_far(listings: Listings, fewer: [Name], more: [Name], end: Name) {
  require every name in fewer { more.has(name) }
  claim if reach(listings, fewer) returns near and reach(listings, more) returns far {
    if near.has(end) { far.has(end) }
  }

  if reach(listings, fewer) returns near and reach(listings, more) returns far {
    if near.get(end) is some(chain) { chain_is_followed(listings, far, fewer, chain, end) }
  }
}

proof fn chain_is_followed(
  listings: Listings,
  reached: Map<Name, Chain>,
  names: [Name],
  chain: [Name],
  end: Name,
) {
  require leads_to(listings, names, chain, end), every name in names { reached.has(name) }
  require every group, _ in reached { has_members(listings, reached, group) }
  claim reached.has(end)

  if chain.last() is some(last) {
    chain_is_followed(listings, reached, names, chain[..chain.size - 1], last)
  }
}

fn members_of(listings: Listings, group: Name) -> List<Name> {
  claim every member in result { lists(listings, group, member) }
  claim every member: Name {
    if lists(listings, group, member) { result.has(member) }
  }

  listings.keys_in(:under(group)).map(key => key.1)
}

spec fn has_members(listings: Listings, reached: Map<Name, Chain>, group: Name) -> Bool {
  every member: Name {
    if lists(listings, group, member) { reached.has(member) }
  }
}

spec fn lists(listings: Listings, group: Name, member: Name) -> Bool {
  listings.row((group, member)) is not none
}

// Whether the chain starts at one of `names`, each of its groups lists the next, and the last
// lists `end`.
spec fn leads_to(listings: Listings, names: [Name], chain: [Name], end: Name) -> Bool {
  claim if result { names.has(chain.first() else end) }

  last = chain.last() else return names.has(end)
  lists(listings, last, end) and leads_to(listings, names, chain[..chain.size - 1], last)
}
