import server/store

type Node = Int where 0 <= it < 6

fn listings_of(edges: [(Node, Node)]) -> Listings {
  var listings: Listings = store.Table()
  for (group, member) in edges { listings.put(("n{group}", "n{member}"), :group) }
  listings
}

test "a tie goes to the name that was written first" {
  listings = listings_of([(1, 0), (2, 0), (3, 2), (3, 1)])
  expect reach(listings, ["n2", "n1"])["n0"] == ["n2"]
  expect reach(listings, ["n3"])["n0"] == ["n3", "n1"]
}

test "each chain is as short as can be, even around a cycle" (
  edges: [(Node, Node)],
  named: [Node],
) {
  var distances = Map<Node, Int>()
  for node in named { distances[node] = 0 }
  for distance in 1..6 {
    for (group, member) in edges {
      if distances.get(group) == distance - 1 and not distances.has(member) {
        distances[member] = distance
      }
    }
  }

  reached = reach(listings_of(edges), named.map<Name>(node => "n{node}"))
  expect reached.size == distances.size
  for node, distance in distances { expect reached["n{node}"].size == distance }
}

test "a tie between long chains is settled by their first groups, and not their last" {
  listings = listings_of([(5, 1), (5, 2), (1, 4), (2, 3), (3, 0), (4, 0)])
  expect reach(listings, ["n5"])["n0"] == ["n5", "n1", "n4"]
}
