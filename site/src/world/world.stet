// An archipelago, its people and their post. Nothing here needs a page or a GPU.
import random { Rng }
import ../rules/friends { Reach }
import ../rules/islanders { IslanderId }
import ../rules/network { Network, Patch, everywhere, keeps_neighbors, marks_change, only_adds }
import ../rules/post { Post, numbers_are_unique }
import ./hut_index { HutIndex }
import ./journey { Journey }
import ./land { Land }
import ./mixtures { Mixture, Race, Recipe, make_friend, sprinkle }
import ./notebook { Notebook, Source }
import ./settlement { Settlement, settle }
import ./traces { Traces }
import ./trial { Errand, trial_size }

// Islanders paint new coconuts until this many are on the way.
const traffic = 300

// The post has been running for this long when the class arrives.
const head_start_ticks = 900

const friendships_per_dab = 5

// The notebook has caught up with the map as far as `measured_edition`.
pub type World {
  pub readonly seed: Int,
  pub readonly land: Land,
  pub readonly shoreline: F32,
  pub readonly huts: HutIndex,
  pub readonly post: Post,
  pub readonly traces: Traces = Traces(),
  pub readonly mixture: Mixture = Mixture {},
  pub readonly notebook: Notebook,
  pub readonly followed: Journey? = none,
  measured_edition: Int,
  porch_limit: Int,
  rng: Rng,
}
  // The mixture is the one that's on the map.
  claim every reach: Reach {
    reach == :neighbor or @mixture.count(reach) == @post.network.tally(reach)
  }
  // The number is spelled out, so that a slip in the constant can't go unnoticed.
  claim @post.network.friendship_count() <= 12_000
  // The story that's open has the coconut where it really is, beside its shortest chain.
  claim if @followed is some(journey) { journey.agrees_with(@post) }

pub fn World.new(seed: Int, porch_limit: Int = 20_000) -> World {
  var rng = random.new(seed)
  land = Land(edit rng)
  Settlement { network, huts, shoreline } = settle(land, edit rng)
  errands = List.filled_by(trial_size, _ => Errand.random(edit rng))
  measured_edition = network.edition
  var world = World {
    seed,
    land,
    shoreline,
    huts,
    post: Post(network),
    notebook: Notebook(errands),
    measured_edition,
    porch_limit,
    rng,
  }

  world.try_recipe(:neighbors_only)
  world.try_recipe(:a_few)
  for _ in 0..head_start_ticks { world.tick() }
  world
}

// Stranded coconuts are never cleared away, so a page that's left open has to stop painting them.
pub fn World.are_porches_full(self) -> Bool { @post.stranded.size >= @porch_limit }

// Paints a coconut, and returns its number.
pub fn World.send(edit self, errand: Errand) -> Int { @post.send(errand.from, errand.to) }

pub fn World.send_at_random(edit self) -> Int {
  errand = Errand.random(edit @rng)
  @send(errand)
}

pub fn World.tick(edit self) {
  if @post.traveling.size < traffic and not @are_porches_full() { _ = @send_at_random() }
  proof numbers_are_unique(@post)
  arrivals = @post.tick()
  @traces.record(@post, arrivals)
  if edit @followed is some(journey) { journey.catch_up(@post, arrivals) }
}

// Follows the coconut that has this number, or none.
pub fn World.follow(edit self, number: Int?) {
  claim if @followed is some(journey) { number == journey.coconut.number }
  claim if number is some(chosen) and @post.find(chosen) is not none { @followed is not none }

  // A delivered coconut has left the post, so its journey couldn't be found again.
  if number == @followed?.coconut.number { return }
  @followed = if number is some(chosen) { Journey.of(@post, chosen) } else { none }
}

pub fn World.is_web_full(self) -> Bool {
  claim result == (@post.network.friendship_count() == @notebook.race.limit)

  @mixture.total() >= @notebook.race.limit
}

// One dab of a brush. People who have coconuts stuck on their porches are the keenest to make
// friends, so they get half of the chances.
pub fn World.befriend(edit self, patch: Patch, reach: Reach) {
  // It ends no tie, and makes only friendships of its own reach.
  claim only_adds(old @post.network, @post.network)
  claim keeps_neighbors(old @post.network, @post.network)
  claim every other: Reach {
    other == reach or @post.network.tally(other) == (old @post.network).tally(other)
  }

  residents = @huts.within(patch)
  stuck =
    @post.stranded.map(coconut => coconut.holder()).filter(holder => patch.covers(holder.home))
  @post.rewire((edit network) => {
    spec before = network
    for tries in 0..min(friendships_per_dab, @notebook.race.limit - @mixture.total()) {
      invariant only_adds(before, network) and keeps_neighbors(before, network)
      invariant network.friendship_count() <= before.friendship_count() + tries
      invariant every other: Reach {
        other == reach or network.tally(other) == before.tally(other)
      }

      invariant marks_change(before, network) and network.homes == before.homes

      is_for_stuck = not stuck.is_empty() and @rng.chance(0.5)
      islander = @rng.choice(if is_for_stuck { stuck } else { residents }) else return
      _ = make_friend(edit network, @huts, islander, reach, edit @rng)
    }
  })

  // The followed coconut is still out, so its story can catch up.
  prove if @followed is some(journey) and journey.standing != :delivered {
    (old @post).holds(journey.coconut)
  }

  prove if @followed is some(journey) and journey.standing != :delivered {
    @post.holds(journey.coconut)
  }

  take_stock(@post, edit @mixture, edit @followed)
}

pub fn World.erase(edit self, patch: Patch) {
  // It parts no neighbors, and makes no tie.
  claim keeps_neighbors(old @post.network, @post.network)
  claim every id: IslanderId {
    every friend in (old @post).network.books[id] {
      friend.reach != :neighbor or @post.network.books[id].has(friend)
    }
  }

  claim every id: IslanderId {
    every friend in @post.network.books[id] { (old @post).network.books[id].has(friend) }
  }

  @post.rewire((edit network) => network.end_friendships(patch))

  // So the limit on friendships still holds.
  prove @post.network.friendship_count() <= (old @post).network.friendship_count()
  take_stock(@post, edit @mixture, edit @followed)
}

// Call this after each change to the ties.
fn take_stock(post: Post, edit mixture: Mixture, edit followed: Journey?) {
  proved require if followed is some(journey) { journey.can_catch_up(post, []) }
  claim if followed is some(journey) { journey.agrees_with(post) }
  claim every reach: Reach {
    reach == :neighbor or mixture.count(reach) == post.network.tally(reach)
  }

  mixture = Mixture.of(post.network.friendships())
  if edit followed is some(journey) { journey.catch_up(post, []) }
}

// Leaves just the recipe's friendships, unless the race has no room for them.
pub fn World.try_recipe(edit self, recipe: Recipe) {
  claim keeps_neighbors(old @post.network, @post.network)

  if not recipe.fits(@notebook.race) { return }
  @rank_recipe(@notebook.race, recipe)
  @put_on_map(@notebook.race, :recipe(recipe))
}

// Leaves just the friendships that a row of the ranking was measured on.
pub fn World.bring_back(edit self, source: Source) {
  claim keeps_neighbors(old @post.network, @post.network)

  @put_on_map(@notebook.race, source)
}

// A race begins with neighbors only, and after that it comes back as it was left.
pub fn World.choose_race(edit self, race: Race) {
  claim keeps_neighbors(old @post.network, @post.network)

  if race == @notebook.race { return }
  @rank_recipe(race, :neighbors_only)
  @put_on_map(race, @notebook.marked.get(race) else :recipe(:neighbors_only))
}

pub fn World.remove_mix(edit self, source: Source) { @notebook.remove(source) }

// It's one change, so the friendships that are on the map already never leave it.
fn World.put_on_map(edit self, race: Race, source: Source) {
  // The row may be the mix that's being brushed, so that's measured first.
  @measure_brushwork()
  entry = @notebook.find(race, source) else return
  plan = entry.snapshot.unpack(@post.network.homes)
  @post.rewire((edit network) => network.adopt_ties(plan))

  take_stock(@post, edit @mixture, edit @followed)
  @notebook.turn_to(race, source)
  @measured_edition = @post.network.edition
}

// Gives a recipe its row in a race, unless it has one.
fn World.rank_recipe(edit self, race: Race, recipe: Recipe) {
  if @notebook.find(race, :recipe(recipe)) is not none { return }
  @notebook.note_recipe(race, recipe, @plan_for(race, recipe))
}

// A recipe's friendships are always the same on the same islands and in the same race.
fn World.plan_for(self, race: Race, recipe: Recipe) -> Network {
  // The recipe is scored on this plan, so it has to have the map's neighbors.
  claim keeps_neighbors(@post.network, result)
  claim every reach: Reach {
    reach == :neighbor or result.tally(reach) == recipe.mixture(race).count(reach)
  }

  claim result.friendship_count() <= 12_000

  var plan = copy @post.network, rng = random.stream(@seed, Int(recipe))
  plan.end_friendships(everywhere)
  sprinkle(edit plan, @huts, recipe.mixture(race), edit rng)
  plan
}

// Whether a brush or the eraser has ever changed a friendship on these islands.
pub fn World.has_brushwork(self) -> Bool {
  @has_unmeasured_brushwork() or @notebook.has_brushwork()
}

pub fn World.has_unmeasured_brushwork(self) -> Bool { @measured_edition != @post.network.edition }

pub fn World.measure_brushwork(edit self) {
  if not @has_unmeasured_brushwork() { return }
  @notebook.note_brushwork(@post.network)
  @measured_edition = @post.network.edition
}
