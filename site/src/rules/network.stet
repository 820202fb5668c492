// Who knows whom.
import ./friends { Friend, Reach, closest_friend, reach_between }
import ./islanders { Homes, Islander, IslanderId, Place, gap, horizon, population }

part changes, snapshot, tallies

// Each islander has an address book. `edition` goes up at every change to them.
pub type Network {
  pub readonly homes: Homes,
  pub readonly books: List<List<Friend>>,
  pub readonly edition: Int = 0,
}
  claim @books.size == population
  // No book has a wrong address in it, so a friend who seems closer really is.
  claim every id: IslanderId {
    every friend in @books[id] { friend.who.home == @homes[friend.who.id] }
  }
  // Every tie on the map counts for a coconut that sets out now.
  claim every id: IslanderId {
    every friend in @books[id] { friend.since <= @edition }
  }
  // Ties are mutual.
  claim every id: IslanderId {
    every friend in @books[id] {
      any back in @books[friend.who.id] { back.who.id == id and back.reach == friend.reach }
    }
  }
  // Nobody is in a book twice, so a tie has just one reach and one age.
  claim every id: IslanderId { @books[id].all_distinct(friend => friend.who.id) }

// One friendship, seen from outside.
pub data Friendship { from: Islander, to: Islander, reach: Reach, since: Int }

// A round patch of the map.
pub data Patch { center: Place, radius: Radius }
pub type Radius = Int where 0 <= it <= 2 * horizon

pub const everywhere = Patch { center: Place { x: 0, y: 0 }, radius: 2 * horizon }

pub fn Patch.covers(self, place: Place) -> Bool { gap(@center, place) <= @radius * @radius }

// A swath is patches that may overlap, such as those that a moving brush has passed over.
pub fn covers(swath: [Patch], place: Place) -> Bool { swath.any(patch => patch.covers(place)) }

// A network of strangers.
pub fn Network.new(take homes: Homes) -> Network {
  claim every reach: Reach { result.tally(reach) == 0 }

  Network { homes, books: List.filled(population, List<Friend>()) }
}

pub fn Network.islander(self, id: IslanderId) -> Islander { Islander { id, home: @homes[id] } }

pub fn Network.knows(self, a: IslanderId, b: IslanderId) -> Bool {
  @books[a].any(friend => friend.who.id == b)
}

// Whom the holder of a coconut gives it to, if anyone.
pub fn Network.next_holder(self, holder: Islander, address: Place) -> Friend? {
  closest_friend(holder.home, @books[holder.id], address)
}

// Whatever happens to everyone else's ties, the holder makes the same choice.
pub proof fn choice_is_local(one: Network, other: Network, holder: Islander, address: Place) {
  require identical(one.books[holder.id], other.books[holder.id])
  claim one.next_holder(holder, address) == other.next_holder(holder, address)
}

pub fn Network.make_neighbors(edit self, a: IslanderId, b: IslanderId) {
  _ = @introduce(a, b, :neighbor)
}

// Returns false if they're one person, or know each other already.
pub fn Network.befriend(edit self, a: IslanderId, b: IslanderId) -> Bool {
  @introduce(a, b, reach_between(@homes[a], @homes[b]))
}

fn Network.introduce(edit self, a: IslanderId, b: IslanderId, reach: Reach) -> Bool {
  claim only_adds(old self, self)
  claim reach == :neighbor or keeps_neighbors(old self, self)
  claim gains(old self, self, if result { 1 } else { 0 }, reach)
  claim marks_change(old self, self) and @homes == old @homes

  if a == b or @knows(a, b) { return false }

  (first, second) = (@islander(a), @islander(b))
  @edition += 1
  @books[a].push(Friend { who: second, reach, since: @edition })
  @books[b].push(Friend { who: first, reach, since: @edition })
  prove every kind: Reach {
    @tally(kind) == (old self).tally(kind) + if kind == reach { 1 } else { 0 }
  } by {
    one_book_counts(old self, self, min(a, b), kind)
  }

  true
}

// What's left of an islander's book once a swath has been erased.
spec fn spared(network: Network, id: IslanderId, swath: [Patch]) -> [Friend] {
  network.books[id].filter(
    friend => friend.reach == :neighbor
      or (not covers(swath, network.homes[id]) and not covers(swath, friend.who.home))
  )
}

// Ends each friendship that has either end in the swath. Neighbors stay neighbors.
pub fn Network.end_friendships(edit self, swath: [Patch]) {
  claim keeps_ages(old self, self) and keeps_neighbors(old self, self)
  claim marks_change(old self, self) and @homes == old @homes
  claim every id: IslanderId { @books[id] == spared(old self, id, swath) }
  claim every reach: Reach { @tally(reach) <= (old self).tally(reach) }
  claim if swath.has(everywhere) { @has_only_neighbors() }

  for id in 0..population {
    // The books so far have been erased, and the rest haven't been touched.
    invariant every other: IslanderId {
      @books[other] == if other < id { spared(old self, other, swath) } else { (old @books)[other] }
    }

    invariant if @edition == old @edition {
      @books == old @books
    } else {
      @edition > old @edition
        and any other: IslanderId { @books[other].size < (old @books)[other].size }
    }

    (is_covered, known) = (covers(swath, @homes[id]), @books[id].size)
    @books[id].retain(
      friend => friend.reach == :neighbor or not (is_covered or covers(swath, friend.who.home))
    )
    if @books[id].size < known { @edition += 1 }
  }

  // A book can't get shorter just by losing a second entry for the same person.
  prove every id: IslanderId {
    if @books[id].size < (old @books)[id].size {
      any friend in (old @books)[id] { not @books[id].any(kept => kept.who.id == friend.who.id) }
    }
  }

  // So the edition has moved only if two people no longer know each other.
  prove @edition == old @edition or any a: IslanderId, b: IslanderId {
    (old self).knows(a, b) and not @books[a].any(kept => kept.who.id == b)
  }

  prove every reach: Reach {
    @tally(reach) <= (old self).tally(reach)
      and (not swath.has(everywhere) or reach == :neighbor or @tally(reach) == 0)
  } by {
    erasing_lowers_tally(old self, self, swath, reach)
  }
}

// Takes on another network's ties in one step, so a tie that's in both never ends. Each book takes
// the plan's order, which decides between friends who are equally close to an address.
pub fn Network.adopt_ties(edit self, plan: Network) {
  claim every a: IslanderId, b: IslanderId { @knows(a, b) == plan.knows(a, b) }
  claim keeps_ages(old self, self)
  claim if keeps_neighbors(old self, plan) { keeps_neighbors(old self, self) }

  // It only counts as a change if some tie is made or ended.
  spec is_same = every a: IslanderId, b: IslanderId { (old self).knows(a, b) == plan.knows(a, b) }
  claim if is_same { identical(self, old self) } else { @edition > old @edition }
  claim is_same or every reach: Reach { @tally(reach) == plan.tally(reach) }
  claim if keeps_neighbors(old self, plan) {
    same_ties(plan, self) and @friendship_count() == plan.friendship_count()
  }

  if @has_ties_of(plan) and plan.has_ties_of(self) {
    proof if keeps_neighbors(self, plan) { same_ties_count_alike(self, plan) }
    return
  }

  edition = @edition + 1
  books = List.filled_by(population, id => plan.books[id].map(friend => Friend {
    who: @islander(friend.who.id),
    reach: friend.reach,
    since: @known_since(id, friend.who.id) else edition,
  }))

  // A tie is older than this change just if it was on the map already, and then it keeps its age.
  prove every id: IslanderId, earlier: Int {
    every friend in books[id] {
      earlier >= edition or (friend.since <= earlier) == has_known(self, earlier, id, friend.who.id)
    }
  }

  proof like_books_tally_alike(books, plan.books)
  (@books, @edition) = (books, edition)
  prove every a: IslanderId, b: IslanderId {
    lists_neighbor(@books[a], b) == lists_neighbor(plan.books[a], b)
  }
}

fn Network.known_since(self, a: IslanderId, b: IslanderId) -> Int? {
  claim (result is none) == not @knows(a, b)
  claim every edition: Int {
    has_known(self, edition, a, b) == (result is some(since) and since <= edition)
  }

  @books[a].first_where(friend => friend.who.id == b)?.since
}

fn Network.has_ties_of(self, other: Network) -> Bool {
  claim result == every a: IslanderId, b: IslanderId {
    if other.knows(a, b) { @knows(a, b) }
  }

  for id in 0..population {
    if not other.books[id].all(friend => @knows(id, friend.who.id)) { return false }
  }

  true
}

// Every friendship, once each.
pub fn Network.friendships(self) -> List<Friendship> {
  claim every reach: Reach {
    result.count(tie => tie.reach == reach) == if reach == :neighbor { 0 } else { @tally(reach) }
  }

  var found = List<Friendship>()
  for id in 0..population {
    invariant every reach: Reach {
      found.count(tie => tie.reach == reach)
        == if reach == :neighbor {
          0
        } else {
          range_list(0, id).sum(owner => tally_in(@books[owner], owner, reach))
        }
    }

    spec earlier = found
    for done, friend in @books[id] {
      invariant every reach: Reach {
        found.count(tie => tie.reach == reach) - earlier.count(tie => tie.reach == reach)
          == if reach == :neighbor { 0 } else { tally_in(@books[id][..done], id, reach) }
      }

      if friend.reach == :neighbor or friend.who.id < id { continue }
      found.push(Friendship {
        from: @islander(id),
        to: friend.who,
        reach: friend.reach,
        since: friend.since,
      })
    }
  }

  found
}
