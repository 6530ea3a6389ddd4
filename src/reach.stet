// Works out whom some names reach through nested groups, and how.
import ./name { Name }
import ./state { Listings }

// The groups that lead to someone, from the one that was named to the one that lists them. It's
// empty if they were named themselves.
pub type Chain = List<Name>

// Returns each of `names`, and every person and group inside them, with the shortest chain that
// leads there. A tie goes to the name that comes first in `names`, and then by the alphabet.
pub fn reach(listings: Listings, names: [Name]) -> Map<Name, Chain> {
  var reached = Map<Name, Chain>(), queue = copy names, done = 0
  for name in names { reached[name] = [] }
  while done < queue.size {
    group = copy queue[done]
    chain = reached[group] + [group]
    for (_, member) in listings.keys_in(:under(group)) {
      if reached.has(member) { continue }
      reached[member] = chain
      queue.push(member)
    }

    done += 1
  }

  reached
}
