// What a dab of a brush or the eraser does to the map, and how the notebook catches up with it.
part of world

const friendships_per_dab = 5

pub fn World.is_race_full(self) -> Bool {
  claim result == (@post.network.friendship_count() == @notebook.race.limit)

  @amounts.total() >= @notebook.race.limit
}

// One dab of a brush. People who have coconuts stuck on their porches are the keenest to make
// friends, so they get half of the chances.
pub fn World.befriend(edit self, swath: [Patch], reach: Reach) {
  // It ends no tie, and makes only friendships of its own reach.
  claim only_adds(old @post.network, @post.network)
  claim keeps_neighbors(old @post.network, @post.network)
  claim every other: Reach {
    other == reach or @post.network.tally(other) == (old @post.network).tally(other)
  }

  claim continues_stroke(old self, self)

  @note_dab()
  residents = @huts.under(swath)
  stuck =
    @post.stranded.map(coconut => coconut.holder()).filter(holder => covers(swath, holder.home))
  @post.rewire((edit network) => {
    spec before = network
    for tries in 0..min(friendships_per_dab, @notebook.race.limit - @amounts.total()) {
      invariant only_adds(before, network) and keeps_neighbors(before, network)
      invariant network.friendship_count() <= before.friendship_count() + tries
      invariant every other: Reach {
        other == reach or network.tally(other) == before.tally(other)
      }

      invariant marks_change(before, network) and network.homes == before.homes

      is_for_stuck = not stuck.is_empty() and @rng.chance(0.5)
      islander = @rng.choice(if is_for_stuck { stuck } else { residents }) else return
      _ = make_friend(edit network, @huts, islander, reach, edit @rng)
    }
  })

  // The followed coconut is still out, so its story can catch up.
  prove if @followed is some(journey) and journey.standing != :delivered {
    (old @post).holds(journey.coconut)
  }

  prove if @followed is some(journey) and journey.standing != :delivered {
    @post.holds(journey.coconut)
  }

  take_stock(@post, edit @amounts, edit @followed)
}

pub fn World.erase(edit self, swath: [Patch]) {
  // It parts no neighbors, and makes no tie.
  claim keeps_neighbors(old @post.network, @post.network)
  claim every id: IslanderId {
    every friend in (old @post).network.books[id] {
      friend.reach != :neighbor or @post.network.books[id].has(friend)
    }
  }

  claim every id: IslanderId {
    every friend in @post.network.books[id] { (old @post).network.books[id].has(friend) }
  }

  claim continues_stroke(old self, self)

  @note_dab()
  @post.rewire((edit network) => network.end_friendships(swath))

  // So the limit on friendships still holds.
  prove @post.network.friendship_count() <= (old @post).network.friendship_count()
  take_stock(@post, edit @amounts, edit @followed)
}

// Whether a mix is being brushed, though the ranking may not have caught up with it.
fn World.is_in_mix(self) -> Bool { @notebook.is_brushing or @has_unmeasured_mix() }

// Whether a brush or the eraser has ever changed a friendship on these islands.
pub fn World.has_begun_a_mix(self) -> Bool { @has_unmeasured_mix() or @notebook.has_begun_a_mix() }

pub fn World.has_unmeasured_mix(self) -> Bool { @measured_edition != @post.network.edition }

pub fn World.measure_mix(edit self) {
  claim identical(self, World {
    ..old self,
    notebook: @notebook,
    measured_edition: @post.network.edition,
  })

  claim if (old self).has_unmeasured_mix() {
    @notebook.is_brushing and @notebook.mixes_begun == (old @notebook).newest_mix()
  } else {
    identical(self, old self)
  }

  claim @notebook.race == old @notebook.race
  claim every race: Race, source: Source {
    if (old @notebook).has_row(race, source) { @notebook.has_row(race, source) }
  }

  if not @has_unmeasured_mix() { return }
  @notebook.note_mix(@post.network)
  @measured_edition = @post.network.edition
}
