// An archipelago, its people and their post. Nothing here needs a page or a GPU. This file runs the
// post, and its parts have the ways in which a student changes the friendships.
import random { Rng }
import ../rules/coconut { Coconut }
import ../rules/friends { Reach }
import ../rules/islanders { IslanderId }
import ../rules/network {
  Network, Patch, Snapshot, covers, everywhere, keeps_ages, keeps_neighbors, marks_change,
  only_adds, neighbors_carry_over, same_ties, ties_carry_over,
}
import ../rules/post { Post, numbers_are_unique }
import ./hut_index { HutIndex }
import ./journey { Journey }
import ./land { Land }
import ./mixtures { Amounts, Race, Recipe, make_friend, sprinkle }
import ./notebook { Notebook, Source, keeps_finished, was_measured_on }
import ./settlement { Settlement, settle }
import ./traces { Traces }
import ./trial { Errand, trial_size }

part dabs, races, undo

// Islanders paint new coconuts until this many are on the way.
const traffic = 300

// The post has been running for this long when the class arrives.
const head_start_ticks = 900

// The notebook has caught up with the map as far as `measured_edition`.
pub type World {
  pub readonly seed: Int,
  pub readonly land: Land,
  pub readonly shoreline: F32,
  pub readonly huts: HutIndex,
  pub readonly post: Post,
  pub readonly traces: Traces = Traces(),
  pub readonly amounts: Amounts = Amounts {},
  pub readonly notebook: Notebook,
  pub readonly followed: Journey? = none,
  strokes: Strokes = Strokes(),
  measured_edition: Int,
  porch_limit: Int,
  rng: Rng,
}
  // The amounts are those of the friendships on the map.
  claim every reach: Reach {
    reach == :neighbor or @amounts.count(reach) == @post.network.tally(reach)
  }
  // The number is spelled out, so that a slip in the constant can't go unnoticed.
  claim @post.network.friendship_count() <= 12_000
  claim @post.network.friendship_count() <= @notebook.race.limit
  // The story that's open has the coconut where it really is, beside its shortest chain.
  claim if @followed is some(journey) { journey.agrees_with(@post) }
  // Every row of every race was measured among the map's own neighbors.
  claim keeps_neighbors(@notebook.islands, @post.network)
  // Until a brush changes the map, it has just the friendships of the current row.
  claim @measured_edition <= @post.network.edition
  claim if @measured_edition == @post.network.edition and @notebook.current() is some(source) {
    was_measured_on(@post.network, @notebook.rows, @notebook.race, source)
  }
  // Only its removal can change or lose a finished mix. This covers methods that are added later.
  claim every pub method except [remove_mix] { keeps_finished(old @notebook, @notebook) }
  claim if @strokes.earlier is some(stroke) { stroke.agrees_with(@notebook) }
  claim if @strokes.present is some(stroke) {
    stroke.agrees_with(@notebook) and stroke.edition <= @post.network.edition
  }
  // There's only a stroke to take back while its mix is still being brushed.
  claim if @can_undo() { @is_in_mix() }
  // Nothing else loses a stroke, or changes the map behind it.
  claim every pub method except [
    begin_stroke,
    befriend,
    erase,
    undo,
    try_recipe,
    bring_back,
    choose_race,
  ] {
    identical(@strokes, old @strokes) and identical(@post.network, old @post.network)
  }

// A friendship that's on the map both before and after has never ended, any other is new, no
// coconut is cleared away, and time stands still.
spec fn carries_on(before: Post, after: Post) -> Bool {
  opaque
  (after.now, after.painted, after.delivered) == (before.now, before.painted, before.delivered)
    and keeps_ages(before.network, after.network)
    and every coconut: Coconut {
      if before.holds(coconut) { after.holds(coconut) }
    }
}

pub fn World.new(seed: Int, porch_limit: Int = 20_000) -> World {
  var rng = random.new(seed)
  land = Land(edit rng)
  Settlement { network, huts, shoreline } = settle(land, edit rng)
  errands = List.filled_by(trial_size, _ => Errand.random(edit rng))
  measured_edition = network.edition
  var world = World {
    seed,
    land,
    shoreline,
    huts,
    notebook: Notebook(network, errands),
    post: Post(network),
    measured_edition,
    porch_limit,
    rng,
  }

  world.try_recipe(:neighbors_only)
  world.try_recipe(:a_few)
  for _ in 0..head_start_ticks { world.tick() }
  world
}

// Stranded coconuts are never cleared away, so a page that's left open has to stop painting them.
pub fn World.are_porches_full(self) -> Bool { @post.stranded.size >= @porch_limit }

// Paints a coconut, and returns its number.
pub fn World.send(edit self, errand: Errand) -> Int { @post.send(errand.from, errand.to) }

pub fn World.send_at_random(edit self) -> Int {
  errand = Errand.random(edit @rng)
  @send(errand)
}

pub fn World.tick(edit self) {
  if @post.traveling.size < traffic and not @are_porches_full() { _ = @send_at_random() }
  proof numbers_are_unique(@post)
  arrivals = @post.tick()
  @traces.record(@post, arrivals)
  if edit @followed is some(journey) { journey.catch_up(@post, arrivals) }
}

// Follows the coconut that has this number, or none.
pub fn World.follow(edit self, number: Int?) {
  claim if @followed is some(journey) { number == journey.coconut.number }
  claim if number is some(chosen) and @post.find(chosen) is not none { @followed is not none }

  // A delivered coconut has left the post, so its journey couldn't be found again.
  if number == @followed?.coconut.number { return }
  @followed = if number is some(chosen) { Journey.of(@post, chosen) } else { none }
}

spec fn number_of(followed: Journey?) -> Int? { followed?.coconut.number }

// Call this after each change to the ties. It can't be a method, since World's claims have to hold
// whenever `self` is passed on, and they don't until this has recounted the amounts.
fn take_stock(post: Post, edit amounts: Amounts, edit followed: Journey?) {
  proved require if followed is some(journey) { journey.can_catch_up(post, []) }
  claim if followed is some(journey) { journey.agrees_with(post) }
  claim number_of(followed) == number_of(old followed)
  claim every reach: Reach {
    reach == :neighbor or amounts.count(reach) == post.network.tally(reach)
  }

  amounts = Amounts.of(post.network.friendships())
  if edit followed is some(journey) { journey.catch_up(post, []) }
}

// Puts a snapshot's friendships on the map. It's one change, so those that are there already never
// leave it. This can't be a method either, since World's claims don't hold again until the caller
// has brought the notebook and the strokes into line.
fn restore(snapshot: Snapshot, edit post: Post, edit amounts: Amounts, edit followed: Journey?) {
  proved require keeps_neighbors(post.network, snapshot.original)
  proved require if followed is some(journey) { journey.agrees_with(post) }
  claim keeps_neighbors(old post.network, post.network)
    and same_ties(snapshot.original, post.network)
  claim carries_on(old post, post) and number_of(followed) == number_of(old followed)
  claim marks_change(old post.network, post.network)
  claim post.network.friendship_count() == snapshot.original.friendship_count()
  claim if followed is some(journey) { journey.agrees_with(post) }
  claim every reach: Reach {
    reach == :neighbor or amounts.count(reach) == post.network.tally(reach)
  }

  plan = snapshot.unpack(post.network.homes)
  proof neighbors_carry_over(post.network, snapshot.original, plan)
  post.rewire((edit network) => network.adopt_ties(plan))

  take_stock(post, edit amounts, edit followed)
}
