// How claims count a network's ties, and the lemmas about those counts. None of this runs.
part of network

// How many ties there are of this reach. Each is counted at the end that has the lower id.
pub spec fn Network.tally(self, reach: Reach) -> Int { tally_of(@books, reach) }

spec fn tally_of(books: [List<Friend>], reach: Reach) -> Int {
  opaque
  range_list(0, population).sum(id => tally_in(books[id], id, reach))
}

spec fn tally_in(book: [Friend], owner: Int, reach: Reach) -> Int {
  book.count(friend => friend.reach == reach and friend.who.id >= owner)
}

pub spec fn Network.friendship_count(self) -> Int {
  @tally(:short) + @tally(:middling) + @tally(:enormous)
}

pub spec fn Network.has_only_neighbors(self) -> Bool {
  every reach: Reach { reach == :neighbor or @tally(reach) == 0 }
}

// There are `count` more ties of this reach, and as many as before of each other.
pub spec fn gains(before: Network, after: Network, count: Int, reach: Reach) -> Bool {
  every kind: Reach {
    after.tally(kind) == before.tally(kind) + if kind == reach { count } else { 0 }
  }
}

// If only one book's tally changes, the network's changes by as much.
proof fn one_book_counts(before: Network, after: Network, owner: IslanderId, reach: Reach) {
  require every id: IslanderId {
    id == owner or tally_in(after.books[id], id, reach) == tally_in(before.books[id], id, reach)
  }

  claim after.tally(reach) - before.tally(reach)
    == tally_in(after.books[owner], owner, reach) - tally_in(before.books[owner], owner, reach)

  sum_differs_at(
    range_list(0, population),
    owner,
    id => tally_in(after.books[id], id, reach),
    id => tally_in(before.books[id], id, reach),
  )
}

// The eraser makes no tie, and erasing everywhere leaves only neighbors.
proof fn erasing_lowers_tally(before: Network, after: Network, swath: [Patch], reach: Reach) {
  require every id: IslanderId { after.books[id] == spared(before, id, swath) }
  claim after.tally(reach) <= before.tally(reach)
  claim if swath.has(everywhere) and reach != :neighbor { after.tally(reach) == 0 }
}

// The same people at the same reaches, in the same order.
spec fn are_alike(one: [Friend], other: [Friend]) -> Bool {
  one.size == other.size and every k in 0..one.size {
    one[k].who.id == other[k].who.id and one[k].reach == other[k].reach
  }
}

// A tally doesn't depend on the ties' ages.
proof fn like_books_tally_alike(ones: [List<Friend>], others: [List<Friend>]) {
  require ones.size == population and others.size == population
  require every id: IslanderId { are_alike(ones[id], others[id]) }
  claim every reach: Reach { tally_of(ones, reach) == tally_of(others, reach) }

  prove every id: IslanderId, reach: Reach {
    tally_in(ones[id], id, reach) == tally_in(others[id], id, reach)
  }
}

// The friendships that are counted in an islander's book.
spec fn counted_in(book: [Friend], owner: Int) -> [Friend] {
  book.filter(friend => friend.reach != :neighbor and friend.who.id >= owner)
}

// Nor does the count of friendships depend on the order of the books.
proof fn same_ties_count_alike(one: Network, other: Network) {
  require same_ties(one, other)
  claim one.friendship_count() == other.friendship_count()

  prove every id: IslanderId {
    counted_in(one.books[id], id).size == counted_in(other.books[id], id).size
  } by {
    // Neither book has more than the other.
    counts_no_more(one, other, id)
    counts_no_more(other, one, id)
  }

  adds_up(one)
  adds_up(other)
}

// Each friend in the one book is in the other, and nobody is in a book twice.
proof fn counts_no_more(one: Network, other: Network, id: IslanderId) {
  require same_ties(one, other)
  claim counted_in(one.books[id], id).size <= counted_in(other.books[id], id).size

  prove every friend in counted_in(one.books[id], id) {
    not lists_neighbor(one.books[id], friend.who.id) and other.knows(id, friend.who.id)
  }

  pigeonhole(
    counted_in(one.books[id], id),
    friend => friend.who.id,
    counted_in(other.books[id], id).map(friend => friend.who.id),
  )
}

// Counting book by book gives the same total as counting reach by reach.
proof fn adds_up(network: Network) {
  claim network.friendship_count()
    == range_list(0, population).sum(id => counted_in(network.books[id], id).size)

  prove every id: IslanderId {
    counted_in(network.books[id], id).size
      == tally_in(network.books[id], id, :short)
        + tally_in(network.books[id], id, :middling)
        + tally_in(network.books[id], id, :enormous)
  }
}
