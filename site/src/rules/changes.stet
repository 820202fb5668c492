// How claims compare a network before and after a change. None of this runs.
part of network

// Whether `a` knows `b`, and has done ever since this edition of the network.
pub spec fn has_known(network: Network, edition: Int, a: IslanderId, b: IslanderId) -> Bool {
  any friend in network.books[a] { friend.who.id == b and friend.since <= edition }
}

// Whether the ties' ages are still right after a change. However long ago a coconut set out, a tie
// has been there all along just if it had been before the change, and is still there after it.
pub spec fn keeps_ages(before: Network, after: Network) -> Bool {
  before.edition <= after.edition and every edition: Int, a: IslanderId, b: IslanderId {
    if edition <= before.edition {
      has_known(after, edition, a, b) == (has_known(before, edition, a, b) and after.knows(a, b))
    }
  }
}

// The edition moves whenever a tie is made or ended, and otherwise nothing changes at all.
pub spec fn marks_change(before: Network, after: Network) -> Bool {
  is_same = every a: IslanderId, b: IslanderId { before.knows(a, b) == after.knows(a, b) }
  if is_same { identical(after, before) } else { after.edition > before.edition }
}

// No tie has ended, and any others are new.
pub spec fn only_adds(before: Network, after: Network) -> Bool {
  keeps_ages(before, after) and every a: IslanderId, b: IslanderId {
    if before.knows(a, b) { after.knows(a, b) }
  }
}

spec fn lists_neighbor(book: [Friend], id: IslanderId) -> Bool {
  opaque
  any friend in book { friend.who.id == id and friend.reach == :neighbor }
}

// No neighbors are made or parted.
pub spec fn keeps_neighbors(before: Network, after: Network) -> Bool {
  opaque
  every a: IslanderId, b: IslanderId {
    lists_neighbor(after.books[a], b) == lists_neighbor(before.books[a], b)
  }
}

// The two have the same neighbors, and the same friendships.
pub spec fn same_ties(one: Network, other: Network) -> Bool {
  opaque
  keeps_neighbors(one, other)
    and every a: IslanderId, b: IslanderId { one.knows(a, b) == other.knows(a, b) }
}

pub proof fn neighbors_carry_over(first: Network, second: Network, third: Network) {
  require keeps_neighbors(first, second)
  claim keeps_neighbors(first, third) == keeps_neighbors(second, third)
}

pub proof fn ties_carry_over(first: Network, second: Network, third: Network) {
  require same_ties(first, second)
  claim same_ties(first, third) == same_ties(second, third)
}
