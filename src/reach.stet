// Works out whom some names reach through nested groups, and how.
import ./name { Name }
import ./state { Listings }

// The groups that lead to someone, from the one that was named to the one that lists them. It's
// empty if they were named themselves.
pub type Chain = List<Name>

// Returns each of `names`, and every person and group inside them, with the shortest chain that
// leads there. A tie goes to the name that comes first in `names`, and then by the alphabet.
pub fn reach(listings: Listings, names: [Name]) -> Map<Name, Chain> {
  // Whoever is named is reached directly, and nobody inside a group that's reached is missed.
  claim every name in names { result.get(name) is some(chain) and chain.is_empty() }
  claim every group: Name, member: Name {
    if result.has(group) and lists(listings, group, member) { result.has(member) }
  }

  // Nobody else is reached, and each chain is true.
  claim every name, chain in result { leads_to(listings, names, chain, name) }

  var reached = Map<Name, Chain>(), queue = copy names, done = 0
  for name in names { reached[name] = [] }
  while done < queue.size {
    invariant 0 <= done <= queue.size
    invariant every name in names { reached.get(name) is some(chain) and chain.is_empty() }
    invariant every name, chain in reached { leads_to(listings, names, chain, name) }
    invariant every name, _ in reached { queue.has(name) }
    invariant every i in 0..done { has_members(listings, reached, queue[i]) }

    group = copy queue[done]
    chain = reached[group] + [group]
    members = members_of(listings, group)
    for at, member in members {
      invariant every i in 0..at { reached.has(members[i]) }
      invariant done < queue.size and queue[done] == group
      invariant every i in 0..done { has_members(listings, reached, queue[i]) }

      if reached.has(member) { continue }
      reached[member] = chain
      queue.push(member)
    }

    prove has_members(listings, reached, group)
    done += 1
  }

  reached
}

fn members_of(listings: Listings, group: Name) -> List<Name> {
  claim every member in result { lists(listings, group, member) }
  claim every member: Name {
    if lists(listings, group, member) { result.has(member) }
  }

  listings.keys_in(:under(group)).map(key => key.1)
}

spec fn has_members(listings: Listings, reached: Map<Name, Chain>, group: Name) -> Bool {
  every member: Name {
    if lists(listings, group, member) { reached.has(member) }
  }
}

spec fn lists(listings: Listings, group: Name, member: Name) -> Bool {
  listings.row((group, member)) is not none
}

// Whether the chain starts at one of `names`, each of its groups lists the next, and the last
// lists `end`.
spec fn leads_to(listings: Listings, names: [Name], chain: [Name], end: Name) -> Bool {
  last = chain.last() else return names.has(end)
  lists(listings, last, end) and leads_to(listings, names, chain[..chain.size - 1], last)
}
