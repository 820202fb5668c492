// A network's ties, packed away. A whole network takes 4 MB in a browser, and a class may keep
// hundreds.
part of network

// The address books are laid end to end, and each runs from its start to the next one's. They keep
// their order, which decides between friends who are equally close to an address.
pub type Snapshot {
  pub readonly original: ProofOnly<Network>,
  starts: List<Size>,
  known: List<IslanderId>,
  reaches: List<Reach>,
}
  claim @starts.size == population + 1 and @reaches.size == @known.size
  claim every id: IslanderId {
    lays_out(@original.books[id], @starts[id], @starts[id + 1], @known, @reaches)
  }

spec fn lays_out(
  book: [Friend],
  start: Int,
  end: Int,
  known: [IslanderId],
  reaches: [Reach],
) -> Bool {
  0 <= start
    and end == start + book.size
    and end <= known.size
    and end <= reaches.size
    and every k in 0..book.size {
      known[start + k] == book[k].who.id and reaches[start + k] == book[k].reach
    }
}

pub fn Snapshot.of(network: Network) -> Snapshot {
  claim identical(result.original, network)

  var starts: List<Size> = [0], known = List<IslanderId>(), reaches = List<Reach>()
  for id in 0..population {
    invariant starts.size == id + 1 and starts[id] == known.size and reaches.size == known.size
    invariant every done in 0..id {
      lays_out(network.books[done], starts[done], starts[done + 1], known, reaches)
    }

    known.extend(network.books[id].map(friend => friend.who.id))
    reaches.extend(network.books[id].map(friend => friend.reach))
    starts.push(known.size)
  }

  Snapshot { original: proof_only(network), starts, known, reaches }
}

// The same ties among these homes. Their ages aren't kept, so it's a plan for the map to adopt.
pub fn Snapshot.unpack(self, homes: Homes) -> Network {
  claim every id: IslanderId { are_alike(result.books[id], @original.books[id]) }
  claim keeps_neighbors(@original, result) and same_ties(@original, result)
  claim every reach: Reach { result.tally(reach) == @original.tally(reach) }

  books = List.filled_by(population, id => List.filled_by(@starts[id + 1] - @starts[id], k => {
    other = @known[@starts[id] + k]
    Friend {
      who: Islander { id: other, home: homes[other] },
      reach: @reaches[@starts[id] + k],
      since: 0,
    }
  }))

  proof like_books_tally_alike(books, @original.books)
  prove every a: IslanderId, b: IslanderId {
    lists_neighbor(books[a], b) == lists_neighbor(@original.books[a], b)
      and books[a].any(friend => friend.who.id == b) == @original.knows(a, b)
  }

  Network { homes, books }
}
